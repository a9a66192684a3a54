// What each piece is said to be for, on the table and on paper.
import ../rules/labels
import ./rack
import ./store

// What each accepted piece is for, by its number: its bag's name, or that it's spare.
pub live purposes = labels.purposes(store.shop, store.current)

// The printed list for the hide that's on the table.
pub live rows = if rack.number is some(number) {
  labels.listed(store.shop, number, @purposes)
} else {
  []
}
