// The rules in a cutter's words, and the keys.
import widgets/dialog
import widgets/shortcuts
import ../rules/inspection { stretch_tolerance }
import ../state/commands

pub view Help() {
  <dialog.Dialog class="help" aria-label="Help" on.close={commands.close_help()}>
    <h2 tabindex="-1" autofocus>"How it works"</h2>
    <ul>
      <li>
        "A piece is accepted only if all of its face, inside the dashed line, is on leather of its grade or better."
      </li>
      <li>"Where zones overlap, the poorer grade counts."</li>
      <li>
        "A blemish or poorer leather may fall in the margin, which a seam hides. A hole may not."
      </li>
      <li>
        "A piece that has to be firm, or to give, may be turned up to {stretch_tolerance}° from that direction."
      </li>
      <li>
        "A bag is complete when it has all its pieces, and the visible ones are of one shade."
      </li>
      <li>
        "If a style is ordered in a shade, a visible piece of another is spare, unless its bag was begun in that one."
      </li>
      <li>
        "Once a piece is cut, it's fixed and its hide is on record. Its bag is open until all its pieces are cut, and gets newly laid ones first."
      </li>
      <li>"If a cut piece is spoiled, say so from its gap or its passport, and cut another."</li>
    </ul>
    <h3>"Keys"</h3>
    <p>"The arrows move the chosen piece by 10 mm, or by 1 mm with Shift."</p>
    <p>
      "Tab goes to the table too. There + and - zoom, and the arrows pan. While you're tracing or marking they move a pen instead: Enter clicks with it, and Space begins or ends a drag."
    </p>
    <shortcuts.Sheet commands={commands.listed}/>
    <footer><button on.click={commands.close_help()}>"Close"</button></footer>
  </dialog.Dialog>
}
