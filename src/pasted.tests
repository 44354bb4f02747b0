// Runs the real main on worksheets that have subscripts and superscripts, and compares the whole
// key.
import server/scenarios { CommandResult, run_command }
import ./main

fn with_tool(scene: fn()) { scenarios.run(main.main, autostart: false, scene) }

test "subscripts are counted, and printed as they were given" with scenarios {
  with_tool(() => {
    input = """
      H₂ + O₂ → H₂O
      C₁₂H₂₂O₁₁ + O₂ → CO₂ + H₂O
      Ca₃(PO₄)₂ + SiO₂ → CaSiO₃ + P₄O₁₀
      CuSO₄·5H₂O → CuSO₄ + H₂O
      """
    stdout = """
      1. H₂ + O₂ → H₂O
         Balanced: 2 H₂ + O₂ -> 2 H₂O
                   left  right
           H          4      4
           O          2      2
           charge     0      0

      2. C₁₂H₂₂O₁₁ + O₂ → CO₂ + H₂O
         Balanced: C₁₂H₂₂O₁₁ + 12 O₂ -> 12 CO₂ + 11 H₂O
                   left  right
           C         12     12
           H         22     22
           O         35     35
           charge     0      0

      3. Ca₃(PO₄)₂ + SiO₂ → CaSiO₃ + P₄O₁₀
         Balanced: 2 Ca₃(PO₄)₂ + 6 SiO₂ -> 6 CaSiO₃ + P₄O₁₀
                   left  right
           Ca         6      6
           P          4      4
           O         28     28
           Si         6      6
           charge     0      0

      4. CuSO₄·5H₂O → CuSO₄ + H₂O
         Balanced: CuSO₄·5H₂O -> CuSO₄ + 5 H₂O
                   left  right
           Cu         1      1
           S          1      1
           O          9      9
           H         10     10
           charge     0      0

      """
    expect run_command("", input: input) == CommandResult { stdout }
  })
}

test "advice names formulas as they were given" with scenarios {
  with_tool(() => {
    input = """
      NaOH + HCl + H₂O → NaCl
      """
    stdout = """
      1. NaOH + HCl + H₂O → NaCl
         Can't be balanced as written.
         H₂O would have to switch to the right side.
         O appears only on the left side, in NaOH and H₂O.
         H appears only on the left side, in NaOH, HCl and H₂O.

      """
    stderr = "balance: equations that need a look: 1 of 1\n"
    expect run_command("", input: input) == CommandResult { exit_code: 1, stdout, stderr }
  })
}
