fn added(label: Label, typed: [Str]) -> Text {
  label.additions_for(typed.map(text => read(text))).map(formula => formula.text).join(" ")
}

test "each label allows its own substances, in order" {
  expect Label.all.map(label => added(label, ["Fe"]))
    == ["H^+ H2O", "OH^- H2O", "e^-", "H^+ H2O e^-", "OH^- H2O e^-"]
}

test "nothing is added that's typed already, however it's spelled" {
  expect added(:acidic_half, ["Fe", each("H2O", "HOH", "OH2", "H(OH)")]) == "H^+ e^-"
  expect added(:acidic_half, [each("H^+", "H^1+", "H3O^+", "OH3^+", "H*H2O^+")]) == "H2O e^-"
  expect added(:basic_half, [each("OH^-", "HO^1-"), "e^-"]) == "H2O"
}

test "other atoms or another charge make another substance" {
  other = each("H", "H^-", "H2^1+", "OH", "H2O^+", "H2O2", "H4O2", "H3O", "CuSO4*5H2O")
  expect added(:acidic_half, [other]) == "H^+ H2O e^-"
  expect added(:basic, [other, "H^+"]) == "OH^- H2O"
}

test "one state is enough for the additions to get theirs" {
  stated = each("Fe(s)", "Br2 (l)", "O2(g)", "Na^+(aq)")
  expect added(:acidic_half, ["Cu", stated]) == "H^+(aq) H2O(l) e^-"
  expect added(:basic, [stated, "H2O(g)"]) == "OH^-(aq)"
  expect added(:basic, ["Al(OH)3", "Fe(Cl)"]) == "OH^- H2O"
}

test "one subscript or superscript is enough for the additions to get theirs" {
  pasted = each("O₂", "Na⁺", "Cl⁻", "SO4²⁻", "SO₄^2-")
  expect added(:acidic_half, ["Cu", pasted]) == "H⁺ H₂O e⁻"
  expect added(:basic_half, [pasted, "Cu(s)"]) == "OH⁻(aq) H₂O(l) e⁻"
  expect added(:acidic_half, ["CuSO4·5H2O"]) == "H^+ H2O e^-"
}

test "an addition is the same substance in either style" {
  addition = each(Addition.all)
  expect Formula { ..read(addition.formatted), text: addition.text } == read(addition.text)
}

test "nothing is added that's pasted already" {
  expect added(:acidic_half, [each("H⁺", "H₃O⁺"), "H₂O"]) == "e⁻"
  expect added(:basic_half, ["OH⁻", "e⁻"]) == "H₂O"
}
