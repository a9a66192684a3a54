// Explains the marks on a hide.
pub view Legend() {
  <ul class="legend">
    <li><b>"A"</b>" prime, "<b>"B"</b>" good, "<b>"C"</b>" utility"</li>
    <li><i class="key-blemish"></i>"Blemish"</li>
    <li><i class="key-hole"></i>"Hole"</li>
    <li><i class="key-stretchy"></i>"Stretchy, along the waves"</li>
    <li><i class="key-grid"></i>"10 cm"</li>
  </ul>
}
