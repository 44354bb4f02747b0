// Runs the real main on worksheets that have slips, or only seem to, and compares the whole key.
import server/scenarios { CommandResult, run_command }
import ./main

fn with_tool(scene: fn()) { scenarios.run(main.main, autostart: false, scene) }

test "a plus that could be an ion's doesn't join two substances" with scenarios {
  with_tool(() => {
    input = """
      MnO4^- + Fe^2+ -> Mn2+ Fe^3+ (acidic)
      NH4+ OH^- -> NH3 + H2O
      NH₄+ OH⁻ → NH₃ + H₂O
      H2+ O2 -> H2O
      [Ag(NH3)2]+ Cl^- -> AgCl + NH3
      Ag+ + Cl^- -> AgCl
      """
    stdout = """
      1. MnO4^- + Fe^2+ -> Mn2+ Fe^3+ (acidic)
         Not understood: line 1, column 22: this + needs a space before it, or if it's a charge, type it as in Na^+ or Cu^2+.

      2. NH4+ OH^- -> NH3 + H2O
         Not understood: line 2, column 4: this + needs a space before it, or if it's a charge, type it as in Na^+ or Cu^2+.

      3. NH₄+ OH⁻ → NH₃ + H₂O
         Not understood: line 3, column 4: this + needs a space before it, or if it's a charge, type it as in Na^+ or Cu^2+.

      4. H2+ O2 -> H2O
         Not understood: line 4, column 3: this + needs a space before it, or if it's a charge, type it as in Na^+ or Cu^2+.

      5. [Ag(NH3)2]+ Cl^- -> AgCl + NH3
         Not understood: line 5, column 11: this + needs a space before it, or if it's a charge, type it as in Na^+ or Cu^2+.

      6. Ag+ + Cl^- -> AgCl
         Not understood: line 6, column 3: a charge needs a ^, as in Na^+ or SO4^2-.

      """
    stderr = "balance: equations that need a look: 6 of 6\n"
    expect run_command("", input: input) == CommandResult { exit_code: 1, stdout, stderr }
  })
}

test "any other plus needs no space before it" with scenarios {
  with_tool(() => {
    input = """
      H2+O2->H2O
      H2(g)+ O2 -> H2O
      N2 +H2 -> NH3
      Al³⁺+ e⁻ → Al
      Na^++Cl^- -> NaCl
      """
    stdout = """
      1. H2+O2->H2O
         Balanced: 2 H2 + O2 -> 2 H2O
                   left  right
           H          4      4
           O          2      2
           charge     0      0

      2. H2(g)+ O2 -> H2O
         Balanced: 2 H2(g) + O2 -> 2 H2O
                   left  right
           H          4      4
           O          2      2
           charge     0      0

      3. N2 +H2 -> NH3
         Balanced: N2 + 3 H2 -> 2 NH3
                   left  right
           N          2      2
           H          6      6
           charge     0      0

      4. Al³⁺+ e⁻ → Al
         Balanced: Al³⁺ + 3 e⁻ -> Al
                   left  right
           Al         1      1
           charge     0      0

      5. Na^++Cl^- -> NaCl
         Balanced: Na^+ + Cl^- -> NaCl
                   left  right
           Na         1      1
           Cl         1      1
           charge     0      0

      """
    expect run_command("", input: input) == CommandResult { stdout }
  })
}
