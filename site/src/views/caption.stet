// The bar above the table, which names the hide and says which way it gives.
import icons { Icon }
import ../rules/leather { Hide, hide_tag }
import ../state/layout

pub view Caption(number: Int, hide: Hide, children: view()) {
  live area = hide.outline.area()

  <header class="caption">
    <h2>"{hide_tag(number)} {hide.shade.title}"</h2>
    <span>{hide.source}</span>
    <span class="compass">
      <Icon name={icons.move_horizontal} style.rotate="{hide.stretch}deg"/>"Gives this way"
    </span>
    <span class="usage">"{100 * layout.area_used / max(@area, 1)}% used"</span>
    <div class="row">children()</div>
  </header>
}
