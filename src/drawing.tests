import ./samples { register_of }

expect draw(label.read("Sungold"), Register()) == "Sungold\n"

test "each cross is drawn above its seed parent and then its pollen parent" {
  expect draw(label.read("A*3/B//C///D/2*E"), Register()) == """
    A*3/B//C/3/D/2*E
    ├─ seed: A*3/B//C
    │  ├─ seed: A*3/B
    │  │  ├─ seed, 3 times: A
    │  │  └─ pollen: B
    │  └─ pollen: C
    └─ pollen: D/2*E
       ├─ seed: D
       └─ pollen, 2 times: E

    """
}

test "a named line's parents are drawn just where it first comes" {
  register = register_of(["X = A/B", "Twin = A/B", "Y = X/Twin//3*X"])
  expect draw(label.read("Y"), register) == """
    Y = X/Twin//3*X
    ├─ seed: X/Twin
    │  ├─ seed: X = A/B
    │  │  ├─ seed: A
    │  │  └─ pollen: B
    │  └─ pollen: Twin = A/B
    │     ├─ seed: A
    │     └─ pollen: B
    └─ pollen, 3 times, drawn above: X

    """
}
