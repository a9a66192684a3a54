// The panel beside the table: the order's bags, and what each of them still lacks.
import icons { Icon }
import ../rules/bags { Bag, Shortage }
import ../rules/leather { hide_tag }
import ../rules/pattern { Style }
import ../rules/plan { Planned }
import ../state/layout
import ../state/progress
import ../state/rack
import ../state/store
import ./bag_picture { BagPicture }
import ./piece_drawing { PatternIcon }
import ./tray { Tray }

pub view OrderPanel() {
  <Summary/>
  for style in store.shop.styles if store.shop.ordered(style.id) > 0 key style.id {
    <StyleCard style={style}/>
  }
  <div class="stray-tray"><Strays/></div>
}

view Summary() {
  live total = progress.cut_count + store.current.bags.size

  <section class="summary" aria-label="Progress">
    <hgroup>
      <h2>"Order {store.shop.order.number}"</h2>
      <p>{store.shop.order.customer}</p>
    </hgroup>
    if @total == 0 {
      <p class="empty">"Nothing is ordered yet. Choose the bags under Order."</p>
    } else {
      <div class="meter" aria-hidden="true">
        <i class="is-cut" style.flex-grow={progress.cut_count}></i>
        <i class="is-complete" style.flex-grow={progress.complete.size}></i>
        <i style.flex-grow={progress.incomplete_count}></i>
      </div>
      <p class="tally">
        "{progress.cut_count} cut · {progress.complete.size} complete · {progress.incomplete_count} to go"
      </p>
      <div class="row">
        if progress.incomplete_count > 0 {
          <button
            class="primary"
            aria-busy={progress.lay_out_the_rest.running}
            disabled={rack.hide is none}
            on.click={progress.lay_out_the_rest()}
          >
            <Icon name={icons.wand_sparkles}/>"Lay out the rest"
          </button>
        }
        if progress.lay_out_the_rest.running {
          <small class="muted">"Bag {progress.searched} of {progress.incomplete_count}"</small>
        } else if progress.complete.size > 1 {
          <button
            class.primary={progress.incomplete_count == 0}
            on.click={progress.cut(progress.complete)}
          >
            <Icon name={icons.scissors}/>"Cut {progress.complete.size} bags"
          </button>
        }
      </div>
    }
  </section>
}

// The pieces that are on a hide, but in no bag.
view Strays() {
  if not progress.refused.is_empty() {
    <div class="strays refused">
      <b>"Refused:"</b>
      for id in progress.refused { <StrayLink id={id}/> }
    </div>
  }
  if not store.current.spare.is_empty() {
    <div class="strays spare">
      <b>"Spare:"</b>
      for it in store.current.spare key it.id { <StrayLink id={it.id}/> }
      <small>
        "These are more than the order needs, or aren't the shade of a bag that needs them."
      </small>
    </div>
  }
}

view StrayLink(id: Int) {
  piece = store.shop.pieces.get(id) else return

  <button
    class="link"
    on.click={
      rack.show(piece.hide)
      layout.select(id)
    }
  >
    "{piece.part.name} on {hide_tag(piece.hide)}"
  </button>
}

view StyleCard(style: Style) {
  live bags = store.current.bags.filter(it => it.bag.style.id == style.id)
  live started = @bags.filter(it => not it.bag.pieces.is_empty())
  live made = store.shop.made(style.id)

  <section class="card style-card" aria-label={style.name}>
    <header>
      <h3>{style.name}</h3>
      <small class="muted">"{@made} of {store.shop.ordered(style.id)} cut"</small>
    </header>
    if not @bags.is_empty() {
      <Tray style={style} missing={@bags.flat_map(it => it.bag.missing())}/>
      <ul class="bags">
        for i, planned in @started key i { <BagRow planned={planned}/> }
        if @started.size < @bags.size {
          <li class="waiting">
            "{(@bags.size - @started.size).with_noun("bag", "bags")} not started"
          </li>
        }
      </ul>
    }
  </section>
}

view BagRow(planned: Planned) {
  Planned { bag, number, .. } = planned

  <li
    class="bag"
    on.pointerenter={progress.spotlight(copy bag)}
    on.pointerleave={progress.spotlight(none)}
  >
    <BagPicture look={bag.style.look} shade={bag.shade()} is_whole={bag.is_complete()}/>
    <div>
      <b>"Bag {number}"</b>
      if bag.shade() is some(shade) { " · {shade.title}" }
      <Slots bag={bag}/>
      if bag.is_complete() {
        <small class="complete">"Complete, from {progress.hide_tags(bag)}"</small>
      } else {
        <small>"Missing {listed(bag.missing())}"</small>
      }
    </div>
    if bag.is_complete() {
      <button
        class="small"
        aria-label="Cut {bag.style.name} {number}"
        on.click={progress.cut([planned])}
      >
        <Icon name={icons.scissors}/>"Cut"
      </button>
    }
  </li>
}

fn listed(missing: [Shortage]) -> Text {
  missing.map(it => "{it.part.name} ×{it.count}").join(", ")
}

// Has a pattern for each piece of the bag, which is filled in once there's leather for it.
view Slots(bag: Bag) {
  <div class="slots" aria-hidden="true">
    for part in bag.style.parts key part.id {
      found = bag.pieces.filter(it => it.piece.part == part)
      for i in 0..part.count {
        <span
          class.open={i >= found.size}
          style.color={found.get(i)?.shade.color else "transparent"}
        >
          <PatternIcon part={part}/>
        </span>
      }
    }
  </div>
}
