import scan
import ./formulas

// This is written out by name, and not copied from the table, so that a slip in either one shows.
const by_name = """
  actinium:Ac aluminium:Al americium:Am antimony:Sb argon:Ar arsenic:As astatine:At barium:Ba
  berkelium:Bk beryllium:Be bismuth:Bi bohrium:Bh boron:B bromine:Br cadmium:Cd caesium:Cs
  calcium:Ca californium:Cf carbon:C cerium:Ce chlorine:Cl chromium:Cr cobalt:Co copernicium:Cn
  copper:Cu curium:Cm darmstadtium:Ds dubnium:Db dysprosium:Dy einsteinium:Es erbium:Er
  europium:Eu fermium:Fm flerovium:Fl fluorine:F francium:Fr gadolinium:Gd gallium:Ga germanium:Ge
  gold:Au hafnium:Hf hassium:Hs helium:He holmium:Ho hydrogen:H indium:In iodine:I iridium:Ir
  iron:Fe krypton:Kr lanthanum:La lawrencium:Lr lead:Pb lithium:Li livermorium:Lv lutetium:Lu
  magnesium:Mg manganese:Mn meitnerium:Mt mendelevium:Md mercury:Hg molybdenum:Mo moscovium:Mc
  neodymium:Nd neon:Ne neptunium:Np nickel:Ni nihonium:Nh niobium:Nb nitrogen:N nobelium:No
  oganesson:Og osmium:Os oxygen:O palladium:Pd phosphorus:P platinum:Pt plutonium:Pu polonium:Po
  potassium:K praseodymium:Pr promethium:Pm protactinium:Pa radium:Ra radon:Rn rhenium:Re
  rhodium:Rh roentgenium:Rg rubidium:Rb ruthenium:Ru rutherfordium:Rf samarium:Sm scandium:Sc
  seaborgium:Sg selenium:Se silicon:Si silver:Ag sodium:Na strontium:Sr sulfur:S tantalum:Ta
  technetium:Tc tellurium:Te tennessine:Ts terbium:Tb thallium:Tl thorium:Th thulium:Tm tin:Sn
  titanium:Ti tungsten:W uranium:U vanadium:V xenon:Xe ytterbium:Yb yttrium:Y zinc:Zn zirconium:Zr
  """

fn named_symbols() -> Set<Text> {
  Set.of(by_name.words().map(entry => "{entry.cut(':').1 else panic("it has a symbol")}"))
}

test "the table has exactly the elements' symbols" { expect symbols == named_symbols() }

test "a capital and up to one small letter is one atom if it's a symbol, and otherwise refused" {
  known = named_symbols()
  for capital in "ABCDEFGHIJKLMNOPQRSTUVWXYZ".chars {
    for ending in [""] + "abcdefghijklmnopqrstuvwxyz".char_list().map(small => "{small}") {
      symbol = "{capital}{ending}"
      var input = scan.new(symbol)
      formula = formulas.read_formula(edit input).formula catch e {
        expect not known.has(symbol) and e.message == "{symbol} isn't an element"
        continue
      }

      expect known.has(symbol) and formula.atoms.keys() == [symbol] and formula.atoms[symbol] == 1
    }
  }
}
