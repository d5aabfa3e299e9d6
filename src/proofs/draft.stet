part of draft

proof fn keeps_edge(fewer: Declarations, more: Declarations, edge: Edge) {
  require is_part_of(fewer, more), fewer.orders(edge)
  claim more.orders(edge)

  prove if fewer.has(:after(edge.then, edge.first)) { more.has(:after(edge.then, edge.first)) }
  prove every file: Text {
    if fewer.has_output(edge.first, file) and fewer.has_input(edge.then, file) {
      more.has_output(edge.first, file) and more.has_input(edge.then, file)
    }
  } by {
    prove fewer.has(:output(edge.first, file)) and fewer.has(:input(edge.then, file))
  }
}
