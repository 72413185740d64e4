// The descriptions that several tests in main.tests share.

pub const street = """
  junction a b
  pipe main a b
  valve v1 main a
  source gate a
  customer home b

  """

// The town in README.md.
pub const ring_town = """
  junction gate nw ne se sw end
  pipe trunk gate nw
  pipe north nw ne
  pipe east  ne se
  pipe south se sw
  pipe west  sw nw
  pipe lane  se end
  valve V1 trunk gate
  valve V2 north nw
  valve V3 east  ne stuck
  valve V4 east  se
  valve V5 south sw
  valve V6 west  nw stuck
  valve V7 west  sw
  source city-gate gate
  customer bakery   north
  customer laundry  east
  customer school   south
  customer cottages lane
  customer hospital sw protected

  """

// One, two or three valves will shut off the pipe named high, with a smaller outage each time.
pub const mill_town = """
  junction gate hub m n x y end
  pipe trunk gate hub
  pipe mill hub m
  pipe a1 m x
  pipe a2 m x
  pipe back hub n
  pipe b1 n y
  pipe b2 n y
  pipe high x y
  pipe lane y end
  valve T trunk gate
  valve M mill hub
  valve A1 a1 x
  valve A2 a2 x
  valve B back hub
  valve B1 b1 y
  valve B2 b2 y
  valve H high x stuck
  valve L lane y
  source city gate
  customer bakery high
  customer flats mill meters 40
  customer shops hub meters 5
  customer cottages lane meters 3

  """

// The clinic needs one of two streets, each of which has three valves to the damage.
pub fn two_streets() -> Text {
  var text = "junction a b s h n0 n1\npipe main a b\nsource gate s\ncustomer clinic h protected\n"
  for n in 0..2 {
    for at, to in ["s", "h", "a", "a", "a"] {
      text.add("pipe p{n}{at} n{n} {to}\nvalve v{n}{at} p{n}{at} {to}\n")
    }
  }

  text
}

// The hospital needs one of two streets, and each has three valves to the pipe named high.
pub const twin_town = """
  junction gate l r h x y
  pipe left gate l
  pipe right gate r
  pipe lh l h
  pipe rh r h
  pipe l1 l x
  pipe l2 l x
  pipe l3 l x
  pipe r1 r y
  pipe r2 r y
  pipe r3 r y
  pipe high x y
  valve L left gate
  valve R right gate
  valve LH lh h
  valve RH rh h
  valve L1 l1 x
  valve L2 l2 x
  valve L3 l3 x
  valve R1 r1 y
  valve R2 r2 y
  valve R3 r3 y
  source city gate
  customer hospital h protected

  """
