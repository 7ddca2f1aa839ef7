expect draw(label.read("Sungold")) == "Sungold\n"

test "each cross is drawn above its seed parent and then its pollen parent" {
  expect draw(label.read("A*3/B//C///D/2*E")) == """
    A*3/B//C/3/D/2*E
    ├─ seed: A*3/B//C
    │  ├─ seed: A*3/B
    │  │  ├─ seed, 3 times: A
    │  │  └─ pollen: B
    │  └─ pollen: C
    └─ pollen: D/2*E
       ├─ seed: D
       └─ pollen, 2 times: E

    """
}
