// Keeps a dance's floor and score from the players' screens alone, by the rules in README.md. It
// shares no code with the server.

data Sheet { cleaned: Int = 0, muddied: Int = 0, figures: List<Text> = [] }

// The marks are those of a broom's picture and a mop's.
pub type Referee { pub readonly dust: List<u8>, pub readonly spills: List<u8>, sheets: List<Sheet> }

pub fn Referee.new(dust: [u8], spills: [u8]) -> Referee {
  Referee { dust, spills, sheets: List.filled(3, Sheet {}) }
}

pub fn Referee.watch_beat(edit self, dancers: [u8], news: Str) {
  for at, dancer in dancers {
    if dancer is 'A'..='C' and @dust[at] == '*' { @dust[at] = '-' }
    if dancer is 'a'..='c' { @mop(at, dancer - 'a') }
  }

  for line in news.lines() {
    if line.cut_text("That's a ").1 is some(figure) { @sheets[line[0] - 'A'].figures.push(figure) }
  }
}

fn Referee.mop(edit self, at: Int, couple: Int) {
  if @dust[at] == '*' {
    @dust[at] = '#'
    @sheets[couple].muddied += 1
  } else if @dust[at] == '-' or @spills[at] == '~' {
    @dust[at] = '.'
    @sheets[couple].cleaned += 1
  }

  @spills[at] = '.'
}

fn Sheet.repeats(self) -> Int { @figures.size - Set.of(@figures).size }

fn Sheet.total(self) -> Int { 3 * (@cleaned + @figures.size) - 2 * (@muddied + @repeats()) }

pub fn Referee.results(self) -> Text {
  var text = "The music ends.\n", winners = List<Text>()
  for at, sheet in @sheets {
    name = ["A", "B", "C"][at]
    figures = (sheet.figures.size - sheet.repeats()).with_noun("figure", "figures")
    text.add("{name} scores {sheet.total()}: {sheet.cleaned} cleaned, {sheet.muddied} muddied, ")
    text.add("{figures} and {sheet.repeats().with_noun("repeat", "repeats")}.\n")
    if @sheets.all(rival => rival.total() <= sheet.total()) { winners.push(name) }
  }

  text + winners.join(" and ") + if winners.size == 1 { " wins!\n" } else { " share the win!\n" }
}
