import ./layout

test "the check refuses a closure that breaks any one rule" {
  network = layout.parse("""
    junction a b c
    pipe ab a b
    pipe bc b c
    valve upstream ab a
    valve seized ab b stuck
    valve beside bc b
    valve beyond bc c
    source gate a
    customer clinic ab protected
    """)
  damage = network.pipes.get("bc") else panic("it's declared")
  for name in ["upstream", "seized", "beside", "beyond"] {
    closure = network.links.map(link => link.valve is some(valve) and valve.name == name)
    expect (checked_plan(network, damage, closure) is not none) == (name == "beside")
  }
}
