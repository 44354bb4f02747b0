# balance

This program makes the answer key for a chemistry teacher's worksheet of unbalanced equations. It
gives each equation its smallest whole-number coefficients, with a tally of the atoms and the charge
on both sides. It also tells you when a question has several right answers, or none, so that you
don't mark a correct student wrong.

## Making a key

First build the program. That takes Stet, Go 1.23 or later and a C compiler. If you move the program
later, keep the whole of out/ together.

    stet release -o out/balance

Save your worksheet as plain text, with one equation on each line and no coefficients. Blank lines,
and lines that start with `#`, are skipped. This command writes a small one to week1.txt:

    cat > week1.txt <<'END'
    # Week 1
    Fe + O2 -> Fe2O3
    Cu + Ag^+ -> Cu^2+ + Ag
    NaOH + HCl + H2O -> NaCl
    END

Give the program the file's name, and it prints the key:

    $ out/balance week1.txt
    1. Fe + O2 -> Fe2O3
       Balanced: 4 Fe + 3 O2 -> 2 Fe2O3
                 left  right
         Fe         4      4
         O          6      6
         charge     0      0

    2. Cu + Ag^+ -> Cu^2+ + Ag
       Balanced: Cu + 2 Ag^+ -> Cu^2+ + 2 Ag
                 left  right
         Cu         1      1
         Ag         2      2
         charge    +2     +2

    3. NaOH + HCl + H2O -> NaCl
       Can't be balanced as written.
       H2O would have to switch to the right side.
       O appears only on the left side, in NaOH and H2O.
       H appears only on the left side, in NaOH, HCl and H2O.
    balance: equations that need a look: 1 of 3

The third question has a mistake in it, and the key says how to mend it. To save the key in a file,
run `out/balance week1.txt > key.txt`. The last line above is no part of the key, so it stays on the
screen. If you name no file, the program reads the equations that you pipe in.

## Reading the key

Each equation's entry begins in one of five ways.

| The entry says | Meaning |
|-|-|
| Balanced | This is the only answer, apart from its multiples. |
| No single answer | There are several independent balances, as for `C + O2 -> CO + CO2`. The entry says how many, and shows three examples, unless they're too large to check. A student may correctly give another. |
| Can't be balanced as written | The entry names the substances that would have to drop out or switch sides. It may list several changes, and doesn't repeat any. If one of them switches two or more substances, it adds "Other changes may work too", and the list may depend on the order that you typed them in. |
| Refused | A coefficient or a total is too large to check, which means beyond 9,223,372,036,854,775,807. Or, if the entry says so, the program caught a fault of its own. |
| Not understood | The line has a slip in it. The entry gives the line, the column and the reason. |

**Look over the tallies before you hand out the key.** A slip that spells another formula gets a right
answer to the wrong equation. [Limits and warnings](#limits-and-warnings) has examples.

The exit code is 0 if every equation has a single answer, 1 if any needs a look, 2 if the input
can't be read or has no equations, and 3 if the key couldn't be written. 101 means that the program
crashed, as it does if the process that starts Go is killed. It then prints a message and no key.

## Typing equations

Put a + between the substances, with a space before and after it, and an arrow between the two
sides.

| For | Type |
|-|-|
| The arrow | `->`, `→` or `=` |
| Groups, nested to any depth | `Ca3(PO4)2`, `K4[Fe(CN)6]` |
| Ions, with a caret | `Na^+`, `Fe^3+`, `SO4^2-` |
| A charge of 1, after a count that could be the charge | `I3^1-`, `O2^1+`, `C6H13^1+` |
| An electron | `e^-` |
| Hydrates | `CuSO4*5H2O` or `CuSO4·5H2O` |
| States, which are copied to the key | `NaCl(s)`, `H2O (l)`, `O2(g)`, `Na^+(aq)` |

Coefficients are refused, and so is a charge in plain characters with no caret. Leave out oxidation
states too: type `CuSO4`, and not `Cu(II)SO4`.

## Redox equations and half-reactions

End an equation with a space and one of these labels, and the program adds what's missing.

| Label | May add |
|-|-|
| `(acidic)` | H^+, H2O |
| `(basic)` | OH^-, H2O |
| `(half)` | e^- |
| `(acidic half)` | H^+, H2O, e^- |
| `(basic half)` | OH^-, H2O, e^- |

    $ echo 'MnO4^- + Fe^2+ -> Mn^2+ + Fe^3+ (acidic)' | out/balance
    1. MnO4^- + Fe^2+ -> Mn^2+ + Fe^3+ (acidic)
       Balanced: MnO4^- + 5 Fe^2+ + 8 H^+ -> Mn^2+ + 5 Fe^3+ + 4 H2O
                 left  right
         Mn         1      1
         O          4      4
         Fe         5      5
         H          8      8
         charge   +17    +17

- Each addition goes on the left, goes on the right or is left out. It follows your substances, which
  stay where you typed them. If any of yours has a state, you get `H^+(aq)`, `OH^-(aq)` and `H2O(l)`.
  If any has a subscript or a superscript, you get `H⁺`, `OH⁻`, `H₂O` and `e⁻`, with the same states.
- Nothing is added that you've typed already, on either side. That goes by atoms and charge, so `HOH`
  and `H2O(g)` count as H2O. `H3O^+` counts as H^+ too.
- Each possible addition counts once toward the independent balances. So
  `Cu + Ag^+ -> Cu^2+ + Ag (half)` has no single answer, and its examples differ in their electrons.
- Under "No single answer", if e^- may be added and some right completion has it, every example has
  it, and the entry says that coefficients that balance it "with electrons" are correct. So
  `O2 -> H2O2 (acidic half)` gets `O2 + 2 H^+ + 2 e^- -> H2O2` first.
- "Can't be balanced as written" means that no completion works. If `(acidic half)` would work in
  place of `(acidic)`, or `(basic half)` in place of `(basic)`, the entry says so.

## Pasting subscripts and superscripts

You can paste formulas from a document, with their small digits.

| For | Paste |
|-|-|
| Counts, after a symbol or a closing bracket | `C₁₂H₂₂O₁₁`, `Ca₃(PO₄)₂`, `CuSO₄·5H₂O` |
| Charges, wholly in superscript and with no caret | `Fe³⁺`, `SO₄²⁻`, `Ag⁺(aq)`, `e⁻` |
| Both styles, in one equation or one formula | `SO4²⁻`, `SO₄^2-`, `NH4⁺` |

The key prints your formulas as you gave them, with coefficients and tallies in plain digits.

    $ echo 'I₃⁻ + S₂O₃²⁻ → I⁻ + S₄O₆²⁻' | out/balance
    1. I₃⁻ + S₂O₃²⁻ → I⁻ + S₄O₆²⁻
       Balanced: I₃⁻ + 2 S₂O₃²⁻ -> 3 I⁻ + S₄O₆²⁻
                 left  right
         I          3      3
         S          4      4
         O          6      6
         charge    -5     -5

One count or one charge can't mix the styles, as `H₂0` and `Fe³+` do.

## Limits and warnings

### Slips that are refused

A + with a space after it needs one before it too, unless it follows a charge or a state. So
`NH4+ OH^-` is refused, since the + could be a charge, and so is `H2+ O2`. `H2(g)+ O2` and `H2+O2` are
read.

A count of 1 is refused, since `HC1` is usually a scanned `HCl`, and `Cu1·8S` has a decimal. A 1 is
fine in a charge or after a hydrate's dot, as in `I3^1-` and `CaSO4*1H2O`.

`Cu2^+` and `SO42^-` are refused, since the last digit could be a count or the charge. Type `Cu^2+`
for a charge of 2, or `Cu2^1+` for a charge of 1. An ion is refused when all three of these are true,
even a real one such as `I3^-`:

- Its charge is `^+`, `^-`, `⁺` or `⁻`, with no number.
- Just before the charge is a count in plain digits, whose last digit is 2 to 9.
- That count has two or more digits, or all that comes before it is one symbol or one bracketed group.

So `NH4^+`, `Al(OH)4^-` and `C60^-` are fine. A subscript is always a count, so `I₃⁻` and `I₃^-` are
both `I3^1-`, while `Cu2⁺` and `I3⁻` are refused.

### Slips that aren't caught

- A question that's numbered `#1` is skipped, like any line that starts with `#`.
- `NH4+OH^-` is read with a neutral NH4, since no space follows its +.
- `Ca^++ Cl^-` is read as Ca^+ and Cl^-, since it has the form of `Na^++ Cl^-`.

Other slips that spell a formula are counted as typed, and only the tally shows them. That goes for
`FeSCN2^+`, `CuIISO4`, `MgC12`, `Cu₂⁺`, `NO³⁻`, `MnO41^-`, `VO2^+` and `Cu2·5S`. **A label can hide such a
slip,** since what it adds makes up the difference. `MnO41^- + Fe^2+ -> Mn^2+ + Fe^3+ (acidic)` is
"Balanced" with 79 Fe^2+, where `MnO4^-` needs 5.

### Speed

Ten thousand ordinary equations take about three seconds. "No single answer" is much slower, because
of the search for examples. Each takes about a hundred times as long, so a large question bank of them
can take minutes. The slowest job is finding what has to switch sides in one enormous equation: 30
random substances took a second, 45 took 20 seconds, and 60 took more than 100. That search has no
limit, and no part of the key is printed until it ends.

## What's proved, and what's only tested

The program checks each verdict before it prints it, and those checks are proved. So an answer in the
key really balances, and the key is right about whether an equation has one answer, several or none.
A proof covers every input, while a test tries only some.

The proofs are about your equation as the program read it. Reading the formulas and the label, and
working out what the label may add, are only tested.

**Whatever Go returns, an equation gets a verdict only if the following is true.** src/meaning.stet
has the exact definitions.

| The verdict | What's then true, however large a student's coefficients are |
|-|-|
| Any answer or example | Every element, and the charge, has the same total on both sides. The coefficients are positive, with no common factor. The tally has the true totals, with one line for each element, one for the charge and no other. |
| Balanced | Every right answer is a whole multiple of this one. |
| No single answer | There are exactly that many independent balances, and at least two right answers in different proportions. No example is repeated. |
| Can't be balanced as written | No positive coefficients balance it. |
| Each change that's found for it | With the change, the equation can be balanced, though it may have several answers. Each substance that the change names has to be dropped or switched, unless you switch one that the change doesn't. |
| No change is found | No dropping or switching would help. |

The examples and the changes are right, but needn't be the smallest there are, or the only ones.

With a label, the table covers every way to place what may be added. So the coefficients and the tally
include the additions, and "Can't be balanced" means that no way of adding them works. Also:

- A completed equation has each of your substances on the side where you typed it. Anything else in
  it is one of the label's additions, on one side only.
- "No single answer" says "with electrons" just when they may be added and some right completion has
  them. Every example then has them.
- A change names only substances that you typed, and keeps at least one of them.
- The program's finding that an equation can, or can't, be balanced as a half-reaction is right.
  That it looks into this for the right labels, and then tells you, is only tested.

**These things are proved of the printed key** (src/layout.stet and src/key_claims.stet):

- An equation's entry is "Not understood", a refusal, or a checked verdict on that equation.
- The coefficients, substances, tallies and count of independent balances that are printed are the
  checked ones. The lines under "Can't be balanced as written" are only tested: it isn't proved that
  they say what was found.
- Each entry gets the next number, and leaves the earlier ones alone. What's written out is that key.

**The choice of changes for the key is proved too** (src/repeats.stet). Each is one that was found,
none is picked twice, and one is left out only if it repeats another. Two changes are the same if
they do the same things to the same formulas, as many times each. Their order is only tested.

Two smaller steps are proved too. Multiplying out a bracketed group and adding in its atoms is exact,
and fails only beyond 64 bits. And the recount never calls a right answer in lowest terms wrong, though
it may find one too large.

It isn't proved that the program finishes, or that it never crashes.

**These things are only tested:**

- A program that refused everything would satisfy the proofs. So only tests show that an equation
  gets a verdict at all, that the solver's evidence passes the checks, that there are three examples,
  and that "too large" is said only when some number went beyond 64 bits.
- The reading of formulas is compared with a second reader's, on generated formulas with hydrates,
  charges, states and long counts, and on mistyped ones. The symbols are compared with a list by
  name. Annotations such as `(II)` and `(S)` are added to generated formulas, and mustn't add atoms.
  Generated ions have their caret moved one place late, and must be refused by the rule above.
- A + that could be a charge has to be refused, and so does a count of 1. src/generated_slips.tests
  makes those slips in generated formulas, with decimals and slips in a charge, and checks each reason.
- Subscripts and superscripts have to mean what plain characters do. Generated formulas are partly
  formatted, and compared with the second reader. Generated equations must get the same entry either
  way, apart from how their formulas are printed.
- Tests check how a label is read, and which additions it then allows. They have to be the table's,
  in its order after yours, with the right states and style, and none may have been typed already.
- Tests check the sentences that name a change or a one-sided element, when "Other changes may work
  too" is said, and that every way to mend an equation by switching one substance is listed.
- Tests check the exit codes, and that each line of the worksheet reaches the key, whatever its line
  breaks and spaces.

src/generated_keys/ reads the printed key back for generated equations of up to 15 substances. It
recounts them, follows the advice, and looks for repeats where a formula is written twice. It also
compares a labelled equation's entry with those for each way to place its additions by hand.
src/model.tests compares the solver with a separate model on small ones, with labels and without.

## How it works

Go's math/big does the arithmetic on fractions (src/fractions.go), in a sandbox. The rest is Stet,
and an equation passes through it in four stages.

1. src/equations.stet and src/formulas.stet read the line. src/slips.stet lists the reasons that they
   can refuse it for, and says where a new one belongs.
2. src/solver.stet directs the elimination, and looks for a solution in which every coefficient is
   positive. A label's additions are solved for with the rest, but each may be negative, which puts
   it on the right, or 0. src/examples.stet picks the examples, and src/changes.stet finds what would
   have to drop out or switch sides.
3. The result isn't trusted. src/recount.stet counts every atom again, from the formulas, and
   src/audit.stet and src/change_audit.stet check the solver's evidence for its verdict. Those three
   make no calls to Go.
4. src/key.stet numbers the entries, src/layout.stet writes each answer with its tally, and
   src/advice.stet words the entry for an equation that can't be balanced.

A module's tests are beside it. src/whole_keys/ checks the whole key for worksheets that are written
out, src/generated_keys/ does so for generated ones, and the scripts in test/ run the built program.
`stet prove --thorough` checks the proofs, and `stet test --thorough --scripts` runs all the tests.
