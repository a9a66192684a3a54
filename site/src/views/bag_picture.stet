// A small picture of a bag, in its shade.
import ../rules/leather { Shade }
import ../rules/pattern { Look }

// A bag that isn't whole is drawn faint, and one with no shade yet is only an outline.
pub view BagPicture(look: Look, shade: Shade?, is_whole: Bool = true) {
  <svg
    class="bag-picture"
    class.partial={not is_whole}
    viewBox="0 0 64 64"
    style.color={shade?.color else "transparent"}
    aria-hidden="true"
  >
    <path class="strap" d={strap(look)}/>
    <path class="body" d={body(look)}/>
    <path class="stitches" d={stitches(look)}/>
    if look is :satchel {
      <path class="body" d="M9 30h46v10q0 8 -8 8h-30q-8 0 -8 -8z"/>
      <circle class="brass" cx="32" cy="44" r="2.2"/>
    } else if look is :pouch {
      <path class="brass zip" d="M12 28h38"/>
    }
  </svg>
}

table strap(look: Look) -> Str {
  :tote    => "M22 26C21 1 43 1 42 26"
  :satchel => "M11 32C10 -3 54 -3 53 32"
  :pouch   => "M53 28C66 14 56 4 50 12C47 16 50 22 53 28"
}

table body(look: Look) -> Str {
  :tote    => "M8 23h48l-5 37h-38z"
  :satchel => "M10 30h44v20q0 10 -10 10h-24q-10 0 -10 -10z"
  :pouch   => "M12 24h38q5 0 5 5v22q0 5 -5 5h-38q-5 0 -5 -5v-22q0 -5 5 -5z"
}

table stitches(look: Look) -> Str {
  :tote    => "M12 27h40l-4 30h-32zM22 24v10M42 24v10"
  :satchel => "M13 44v6q0 7 7 7h24q7 0 7 -7v-6"
  :pouch   => "M10 33v17q0 3 3 3h36q3 0 3 -3v-17"
}
