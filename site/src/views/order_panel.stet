// The panel beside the table: the order's bags, and what each of them still lacks.
import icons { Icon }
import ../rules/bags { Bag }
import ../rules/labels
import ../rules/leather { hide_tag }
import ../rules/pattern { Style }
import ../rules/plan { Planned }
import ../rules/record { bag_tag }
import ../state/laying_out
import ../state/layout
import ../state/progress
import ../state/rack
import ../state/recording
import ../state/spotlight
import ../state/store
import ./bag_picture { BagPicture }
import ./part_lists { hide_tags, missing_from, parts_of }
import ./piece_drawing { PatternIcon }
import ./tray { Tray }

pub view OrderPanel() {
  live open_styles =
    Set.of(store.current.bags.filter(it => it.position is not none).map(it => it.bag.style))

  <Summary/>
  for style in store.shop.styles key style.id {
    if store.shop.ordered(style.id) > 0 or @open_styles.has(style) { <StyleCard style={style}/> }
  }
  for i, style in @open_styles.keys() key i {
    if not store.shop.styles.has(style) { <StyleCard style={style} is_earlier={true}/> }
  }
  <div class="stray-tray"><Strays/></div>
}

view Summary() {
  live total = progress.finished_count + store.current.bags.size
  live earlier = store.current.bags.size - progress.of_this_order.size

  <section class="summary" aria-label="Progress">
    <hgroup>
      <h2>"Order {store.shop.order.number}"</h2>
      <p>{store.shop.order.customer}</p>
    </hgroup>
    if @total == 0 {
      <p class="empty">"Nothing is ordered yet. Choose the bags under Order."</p>
    } else {
      <div class="meter" aria-hidden="true">
        <i class="is-cut" style.flex-grow={progress.finished_count}></i>
        <i class="is-complete" style.flex-grow={progress.complete.size}></i>
        <i style.flex-grow={progress.incomplete_count}></i>
      </div>
      <p class="tally">
        "{progress.finished_count} cut · {progress.complete.size} complete · {progress.incomplete_count} to go"
      </p>
      if @earlier > 0 {
        <small class="muted">
          "That counts {@earlier.with_noun("open bag", "open bags")} from before this order."
        </small>
      }
      <div class="row">
        if progress.incomplete_count > 0 {
          <button
            class="primary"
            aria-busy={laying_out.lay_out_the_rest.running}
            disabled={rack.hide is none}
            on.click={laying_out.lay_out_the_rest()}
          >
            <Icon name={icons.wand_sparkles}/>"Lay out the rest"
          </button>
        }
        if laying_out.lay_out_the_rest.running {
          <small class="muted">"Bag {laying_out.searched} of {progress.incomplete_count}"</small>
        } else if progress.complete.size > 1 {
          <button
            class.primary={progress.incomplete_count == 0}
            on.click={recording.cut_bags(progress.complete)}
          >
            <Icon name={icons.scissors}/>"Cut {progress.complete.size} bags"
          </button>
        }
      </div>
    }
  </section>
}

// The pieces that are on a hide, but in no bag.
view Strays() {
  if not progress.refused.is_empty() {
    <div class="strays refused">
      <b>"Refused:"</b>
      for id in progress.refused { <StrayLink id={id}/> }
    </div>
  }
  if not store.current.spare.is_empty() {
    <div class="strays spare">
      <b>"Spare:"</b>
      for it in store.current.spare key it.id { <StrayLink id={it.id}/> }
      <small>
        "These are more than the order needs, or aren't the shade of a bag that needs them."
      </small>
    </div>
  }
}

view StrayLink(id: Int) {
  piece = store.shop.pieces.get(id) else return

  <button
    class="link"
    on.click={
      rack.show(piece.hide)
      layout.select(id)
    }
  >
    "{piece.part.name} on {hide_tag(piece.hide)}"
  </button>
}

// A style that's been changed or removed has a card of its own while any of its bags is open.
view StyleCard(style: Style, is_earlier: Bool = false) {
  live bags = store.current.bags.filter(it => it.bag.style == style)
  live started = @bags.filter(it => it.position is not none or not it.bag.pieces.is_empty())
  live name = if is_earlier { "{style.name}, earlier patterns" } else { copy style.name }
  live ordered = store.shop.ordered(style.id)

  <section class="card style-card" aria-label={@name}>
    <header>
      <h3>
        {style.name}
        if not is_earlier and store.shop.ordered_shade(style.id) is some(shade) {
          " "<span class="badge">{shade.title}</span>
        }
      </h3>
      if is_earlier {
        <small class="muted">"Earlier patterns"</small>
      } else if @ordered > 0 {
        <small class="muted">"{store.shop.finished_count(style.id)} of {@ordered} cut"</small>
      }
    </header>
    if not @bags.is_empty() {
      <Tray style={style} name={@name} missing={@bags.flat_map(it => it.bag.missing())}/>
      <ul class="bags">
        for i, planned in @started key i { <BagRow planned={planned}/> }
        if @started.size < @bags.size {
          <li class="waiting">
            "{(@bags.size - @started.size).with_noun("bag", "bags")} not started"
          </li>
        }
      </ul>
    }
  </section>
}

view BagRow(planned: Planned) {
  live bag = planned.bag
  live serial = labels.serial_of(store.shop, planned)
  live ordered = if planned.position is some(position)
      and store.shop.records.get(position) is some(record) {
    store.shop.shade_ordered_for(record)
  } else {
    none
  }

  <li
    class="bag"
    on.pointerenter={spotlight.point_at(copy @bag)}
    on.pointerleave={spotlight.point_at(none)}
  >
    <BagPicture look={@bag.style.look} shade={@bag.shade()} is_whole={@bag.is_complete()}/>
    <div>
      if planned.order == store.shop.order.number {
        <b>"Bag {planned.number}"</b>
      } else {
        "Order {planned.order}"
      }
      if @serial is some(it) { " · "<b class="serial">{bag_tag(it)}</b> }
      if (@bag.shade() else @bag.required) is some(shade) { " · {shade.title}" }
      <Slots bag={@bag}/>
      if @ordered is some(shade) and @bag.required is some(own) and own != shade {
        <small class="off-shade">"Ordered in {shade.title}, but begun in {own.title}"</small>
      }
      if @serial is not none {
        <small>"Cut: {parts_of(@bag.pieces.filter(it => store.shop.is_cut(it.id)))}"</small>
        <small>"Laid: {parts_of(store.shop.laid_for(planned))}"</small>
      }
      if @bag.is_complete() {
        <small class="complete">"Complete, from {hide_tags(@bag)}"</small>
      } else {
        <small>"Missing {missing_from(@bag)}"</small>
      }
    </div>
    <div class="actions">
      if @bag.is_complete() {
        <button
          class="small"
          aria-label="Cut {labels.name_of(store.shop, planned)}"
          on.click={recording.cut_bags([planned])}
        >
          <Icon name={icons.scissors}/>"Cut"
        </button>
      }
      if planned.position is some(position) and @serial is some(it) {
        <button
          class="small ghost"
          aria-label="Give up {bag_tag(it)}"
          on.click={recording.give_up(position)}
        >
          "Give up"
        </button>
      }
    </div>
  </li>
}

// Has a pattern for each piece of the bag, which is filled in once there's leather for it.
view Slots(bag: Bag) {
  <div class="slots" aria-hidden="true">
    for part in bag.style.parts key part.id {
      found = bag.pieces.filter(it => it.piece.part == part)
      for i in 0..part.count {
        <span
          class.open={i >= found.size}
          class.is-cut={found.get(i) is some(it) and store.shop.is_cut(it.id)}
          style.color={found.get(i)?.shade.color else "transparent"}
        >
          <PatternIcon part={part}/>
        </span>
      }
    }
  </div>
}
