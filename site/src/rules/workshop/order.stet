// What the customer has ordered, and how much of it has been made.
part of workshop

pub fn Workshop.ordered(self, style_id: Int) -> Quantity { @order.quantities.get(style_id) else 0 }

pub fn Workshop.set_quantity(edit self, style_id: Int, quantity: Quantity) {
  claim identical(@order.shades, old @order.shades)

  @order.quantities[style_id] = quantity
}

pub fn Workshop.set_customer(edit self, take customer: Text) { @order.customer = customer }

// The hides stay, with the gaps that earlier orders left in them.
pub fn Workshop.start_next_order(edit self) {
  // It starts with Any for every style, and the bags on record keep their own order's shades.
  claim @order.shades.is_empty()
  claim every record in @records {
    if (old self).shade_ordered_for(record) is some(shade) { @shade_ordered_for(record) == shade }
  }

  if not @order.shades.is_empty() { @earlier_shades[@order.number] = @order.shades }
  @order = Order { number: @order.number + 1, customer: "", quantities: Map(), shades: Map() }
  @lift(@pieces.keys())
}

// Whether it's the record of one of this order's bags of this style, even a given-up one.
fn Workshop.is_in_this_order(self, record: Record, style_id: Int) -> Bool {
  record.order == @order.number and record.style.id == style_id
}

// How many of this order's bags of a style are finished.
pub fn Workshop.finished_count(self, style_id: Int) -> Int {
  @records.count(record => @is_in_this_order(record, style_id) and record.status is :finished)
}

// How many of them are open or finished.
fn Workshop.begun_count(self, style_id: Int) -> Int {
  @records.count(record => @is_in_this_order(record, style_id) and record.status is not :given_up)
}

// How many of them have no cut piece yet.
pub fn Workshop.left_to_begin(self, style_id: Int) -> Size {
  max(0, @ordered(style_id) - @begun_count(style_id))
}

// The leather that this order's open and new bags still need, in square millimetres.
pub fn Workshop.area_to_cut(self) -> Int {
  open = @records.filter(record => record.order == @order.number and record.status is :open)
  @styles.sum(style => style.area() * @left_to_begin(style.id))
    + open.sum(record => record.bag().missing().sum(it => it.part.flat().cut.area() * it.count))
}
