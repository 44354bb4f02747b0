# balance

Makes the answer key for a worksheet of unbalanced chemical equations. Each comes back with the
smallest whole-number coefficients, and a tally of atoms and charge on both sides.

Building it takes Stet, Go 1.23 or later and a C compiler. Keep the whole of out/ together.

    stet release -o out/balance

Give it a file with one equation on each line, or pipe them in:

    $ echo 'Cu + Ag^+ -> Cu^2+ + Ag' | out/balance
    1. Cu + Ag^+ -> Cu^2+ + Ag
       Balanced: Cu + 2 Ag^+ -> Cu^2+ + 2 Ag
                 left  right
         Cu         1      1
         Ag         2      2
         charge    +2     +2

## Typing equations

| For | Type |
|-|-|
| The arrow | `->`, `→` or `=` |
| Groups, nested to any depth | `Ca3(PO4)2`, `K4[Fe(CN)6]` |
| Ions, with a caret | `Na^+`, `Fe^3+`, `SO4^2-` |
| A charge of 1, after a count that could be the charge | `I3^1-`, `O2^1+`, `C6H13^1+` |
| An electron | `e^-` |
| Hydrates | `CuSO4*5H2O` or `CuSO4·5H2O` |
| States, which are copied to the key | `NaCl(s)`, `H2O (l)`, `O2(g)`, `Na^+(aq)` |

Coefficients are refused, and so is a charge in plain characters with no caret.
Leave out oxidation states too: type `CuSO4`, and not `Cu(II)SO4`. Blank lines,
and lines that start with `#`, are skipped, even a question that's numbered `#1`.

A + with a space after it needs one before it too, unless it follows a charge or a state. So
`NH4+ OH^-` is refused, since the + could be a charge, and so is `H2+ O2`. `H2(g)+ O2` and `H2+O2` are
read. That's the limit of this check: `NH4+OH^-` has a neutral NH4. `Ca^++ Cl^-` is read as Ca^+ and
Cl^-, since it has the form of `Na^++ Cl^-`.

A count of 1 is refused, since `HC1` is usually a scanned `HCl`, and `Cu1·8S` has a decimal. A 1 is
fine in a charge or after a hydrate's dot, as in `I3^1-` and `CaSO4*1H2O`.

`Cu2^+` and `SO42^-` are refused, since the last digit could be a count or the charge. Type `Cu^2+`
for a charge of 2, or `Cu2^1+` for a charge of 1. An ion is refused when all three of these are true,
even a real one such as `I3^-`:

- Its charge is `^+`, `^-`, `⁺` or `⁻`, with no number.
- Just before the charge is a count in plain digits, whose last digit is 2 to 9.
- That count has two or more digits, or all that comes before it is one symbol or one bracketed group.

So `NH4^+`, `Al(OH)4^-` and `C60^-` are fine.

Other slips that spell a formula are counted as typed, and only the tally shows them. That goes for
`FeSCN2^+`, `CuIISO4`, `MgC12`, `Cu₂⁺`, `NO³⁻`, `MnO41^-`, `VO2^+` and `Cu2·5S`. **A label can hide such a
slip,** since what it adds makes up the difference. `MnO41^- + Fe^2+ -> Mn^2+ + Fe^3+ (acidic)` is
"Balanced" with 79 Fe^2+, where `MnO4^-` needs 5.

## Pasting subscripts and superscripts

| For | Paste |
|-|-|
| Counts, after a symbol or a closing bracket | `C₁₂H₂₂O₁₁`, `Ca₃(PO₄)₂`, `CuSO₄·5H₂O` |
| Charges, wholly in superscript and with no caret | `Fe³⁺`, `SO₄²⁻`, `Ag⁺(aq)`, `e⁻` |
| Both styles, in one equation or one formula | `SO4²⁻`, `SO₄^2-`, `NH4⁺` |

The key prints your formulas as you gave them, with coefficients and tallies in plain digits.

    $ echo 'I₃⁻ + S₂O₃²⁻ → I⁻ + S₄O₆²⁻' | out/balance
    1. I₃⁻ + S₂O₃²⁻ → I⁻ + S₄O₆²⁻
       Balanced: I₃⁻ + 2 S₂O₃²⁻ -> 3 I⁻ + S₄O₆²⁻
                 left  right
         I          3      3
         S          4      4
         O          6      6
         charge    -5     -5

A subscript is always a count, so `I₃⁻` and `I₃^-` are both `I3^1-`. A plain digit could be the
charge, so `Cu2⁺` and `I3⁻` are refused by the rule above. One count or one charge can't mix the
styles, as `H₂0` and `Fe³+` do.

## Redox equations and half-reactions

End an equation with a space and one of these labels, and the program adds what's missing.

| Label | May add |
|-|-|
| `(acidic)` | H^+, H2O |
| `(basic)` | OH^-, H2O |
| `(half)` | e^- |
| `(acidic half)` | H^+, H2O, e^- |
| `(basic half)` | OH^-, H2O, e^- |

    $ echo 'MnO4^- + Fe^2+ -> Mn^2+ + Fe^3+ (acidic)' | out/balance
    1. MnO4^- + Fe^2+ -> Mn^2+ + Fe^3+ (acidic)
       Balanced: MnO4^- + 5 Fe^2+ + 8 H^+ -> Mn^2+ + 5 Fe^3+ + 4 H2O
                 left  right
         Mn         1      1
         O          4      4
         Fe         5      5
         H          8      8
         charge   +17    +17

- Each addition goes on the left, goes on the right or is left out. It follows your substances, which
  stay where you typed them. If any of yours has a state, you get `H^+(aq)`, `OH^-(aq)` and `H2O(l)`.
  If any has a subscript or a superscript, you get `H⁺`, `OH⁻`, `H₂O` and `e⁻`, with the same states.
- Nothing is added that you've typed already, on either side. That goes by atoms and charge, so `HOH`
  and `H2O(g)` count as H2O. `H3O^+` counts as H^+ too.
- Each substance that may be added counts once toward the independent balances. So
  `Cu + Ag^+ -> Cu^2+ + Ag (half)` has no single answer, and its examples differ in their electrons.
- Under "No single answer", if e^- may be added and some right completion has it, every example has
  it, and the entry says that coefficients that balance it "with electrons" are correct. So
  `O2 -> H2O2 (acidic half)` gets `O2 + 2 H^+ + 2 e^- -> H2O2` first.
- "Can't be balanced as written" means that no completion works. If `(acidic half)` would work in
  place of `(acidic)`, or `(basic half)` in place of `(basic)`, the entry says so.

## Reading the key

| The entry says | Meaning |
|-|-|
| Balanced | This is the only answer, apart from its multiples. |
| No single answer | There are several independent balances, as for `C + O2 -> CO + CO2`. It says how many, and shows three examples, unless they're too large to check. A student may correctly give another. |
| Can't be balanced as written | It names the substances that would have to drop out or switch sides, as H2O would in `NaOH + HCl + H2O -> NaCl`. It may list several changes, and doesn't repeat any. If one of them switches two or more substances, it adds "Other changes may work too", and the list may depend on the order that you typed them in. |
| Refused | A coefficient or a total is too large to check: beyond 9,223,372,036,854,775,807. Or, if it says so, the program caught a fault of its own. |
| Not understood | It gives the line, the column and the reason. |

The exit code is 0 if every equation has a single answer, 1 if any needs a look, 2 if the input
can't be read or has no equations, and 3 if the key couldn't be written. 101 means that the program
crashed, as it does if the process that starts Go is killed. It then prints a message and no key.

## How it works

Go's math/big does the arithmetic on fractions (src/fractions.go), in a sandbox. The rest is Stet.
It reads the formulas, chooses each step of the elimination, and looks for a solution in which every
coefficient is positive. What a label may add is solved for with the rest, but may be negative,
which puts it on the right, or 0. The result isn't trusted. src/recount.stet counts every atom
again, from the formulas, and src/audit.stet and src/change_audit.stet check the solver's evidence
for its verdict. Those three make no calls to Go.

Ten thousand ordinary equations take about three seconds. "No single answer" is much slower, because
of the search for examples. Each takes about a hundred times as long, so a large question bank of them
can take minutes. The slowest job is finding what has to switch sides in one enormous equation: 30
random substances took a second, 45 took 20 seconds, and 60 took more than 100. That search has no
limit, and no part of the key is printed until it ends.

## What's proved, and what's tested

The proofs are about your equation as the program read it. Reading the formulas and the label, and
working out what the label may add, are only tested. So a slip that spells another formula gets a
right answer to the wrong equation.

**Checked on every run, by checks that are proved.** Whatever Go returns, an equation gets a verdict
only if the following is true. src/meaning.stet has the exact definitions.

| The verdict | What's then true, however large a student's coefficients are |
|-|-|
| Any answer or example | Every element, and the charge, has the same total on both sides. The coefficients are positive, with no common factor. The tally has the true totals, with one line for each element, one for the charge and no other. |
| Balanced | Every right answer is a whole multiple of this one. |
| No single answer | There are exactly that many independent balances, and at least two right answers in different proportions. No example is repeated. |
| Can't be balanced as written | No positive coefficients balance it. |
| Each change that's found for it | With the change, the equation can be balanced, though it may have several answers. Each substance that the change names has to be dropped or switched, unless you switch one that the change doesn't. |
| No change is found | No dropping or switching would help. |

The examples and the changes are right, but needn't be the smallest there are, or the only ones.

With a label, the table covers every way to place what may be added. So the coefficients and the tally
include the additions, and "Can't be balanced" means that no way of adding them works. Also:

- A completed equation has each of your substances on the side where you typed it. Anything else in
  it is one of those that may be added, on one side only.
- "No single answer" says "with electrons" just when they may be added and some right completion has
  them. Every example then has them.
- A change names only substances that you typed, and keeps at least one of them.
- The program's finding that an equation can, or can't, be balanced as a half-reaction is right.
  That it looks into this for the right labels, and then tells you, is only tested.

**Proved of the printed key** (src/layout.stet and src/key_claims.stet):

- An equation's entry is "Not understood", a refusal, or a checked verdict on that equation.
- The coefficients, substances, tallies and count of independent balances that are printed are the
  checked ones. The lines under "Can't be balanced as written" are only tested: it isn't proved that
  they say what was found.
- Each entry gets the next number, and leaves the earlier ones alone. What's written out is that key.

**Proved of the changes that are picked for the key** (src/repeats.stet): each is one that was
found, none is picked twice, and one is left out only if it repeats another. Two changes are the same
if they do the same things to the same formulas, as many times each. Their order is only tested.

Two smaller steps are proved too. Multiplying out a bracketed group and adding in its atoms is exact,
and fails only beyond 64 bits. And the recount never calls a right answer in lowest terms wrong, though
it may find one too large.

It isn't proved that the program finishes, or that it never crashes.

**Only tested:**

- That an equation gets a verdict at all. A program that refused everything would satisfy the
  proofs, so only tests show that the solver's evidence passes the checks, that there are three
  examples, and that "too large" is said only when some number went beyond 64 bits.
- Reading formulas. That's compared with a second reader, on generated formulas with hydrates,
  charges, states and long counts, and on mistyped ones. The symbols are compared with a list by
  name. Annotations such as `(II)` and `(S)` are added to generated formulas, and mustn't add atoms.
  Generated ions have their caret moved one place late, and must be refused by the rule above.
- That a + which could be a charge is refused, and so is a count of 1, and the reasons for those, for
  decimals and for slips in a charge. src/generated_slips.tests makes each slip in generated formulas.
- That subscripts and superscripts mean what plain characters do. Generated formulas are partly
  formatted, and compared with the second reader. Generated equations must get the same entry either
  way, apart from how their formulas are printed.
- Reading a label, and which substances it then allows: that they're the table's, in its order after
  yours, with the right states and style, and that none was typed already.
- The sentences that name a change or a one-sided element, when "Other changes may work too" is said,
  and that every way to mend an equation by switching one substance is listed.
- That each line of the worksheet reaches the key, whatever its line breaks and spaces, and the exit
  codes.

src/generated_keys/ reads the printed key back for generated equations of up to 15 substances. It
recounts them, follows the advice, and looks for repeats where a formula is written twice. It also
compares a labelled equation's entry with those for each way to place its additions by hand.
src/model.tests compares the solver with a separate model on small ones, with labels and without.
