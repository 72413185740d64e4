part of layout

// Whether each place so far has a name of its own, by which it can be found.
spec fn Builder.has_places(self) -> Bool {
  @place_count == @names.size
    and are_distinct(@names)
    and (every name in @names { @declared_at.has((Group.place, name)) })
    and finds_places(@junctions, @names)
    and finds_places(@pipes, @names)
}
