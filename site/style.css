@import "stet/look";
@import "./styles/frame.css";
@import "./styles/table.css";
@import "./styles/pieces.css";
@import "./styles/bags.css";
@import "./styles/marking.css";
@import "./styles/sheets.css";
@import "./styles/records.css";
@import "./styles/print.css";

@palette { color: #9a4f22; gray: warm }

:root {
  --font-size: 15px;
  --font-heading: "Iowan Old Style", "Palatino Linotype", Palatino, Georgia, serif;
  --background: light-dark(#f7f2e9, #171310);
  --card: light-dark(#fffdf9, #221d19);
  --paper: var(--background);
  --mat: #20362f;
  --chalk: #fff6e3;
  --good: light-dark(#25714a, #7fd3a2);
  --bad: light-dark(#b3261e, #ff9d92);
}

h2, h3 { font-family: var(--font-heading) }
