// Plays whole duels at random, and holds what's printed to the rules in NOTES.md and README.md. It
// shares only the catalog's entries with the game, so keep it from calling the game's rules.
import random { Rng }
import server/scenarios { HostProcess, becomes_true, start_command }
import ./samples { fair_clues, holders, is_listed, typed }
import ./things { Thing }
import ./traits { Trait }

// For each clue that a player has been judged by, whether it was a stretch.
type Record { stretches: List<Bool> = [] }

fn is_stretch(thing: Thing, clue: Trait) -> Bool { not clue.entry().obvious.has(thing) }

fn Record.note(edit self, thing: Thing, clues: [Trait]) {
  for clue in clues {
    if is_listed(thing, clue) { @stretches.push(is_stretch(thing, clue)) }
  }
}

fn Record.likes_tricks(self) -> Bool {
  latest = @stretches.last_items(6)
  2 * latest.count(was_stretch => was_stretch) > latest.size
}

// What a clue counts for, if it's true in this sense.
fn Record.weight(self, is_stretched: Bool) -> Int {
  uses = @stretches.last_items(6).count(was_stretch => was_stretch == is_stretched)
  4 * uses + if is_stretched { 2 } else { 5 }
}

// The things that fit the clues, with the most of them in the sense that this player favors.
fn Record.favorites(self, clues: [Trait]) -> List<Thing> {
  scores = holders(clues)
    .map(thing => (thing, clues.count(clue => is_stretch(thing, clue) == @likes_tricks())))
  best = scores.map(entry => entry.1).max()
  scores.filter(entry => entry.1 == best).map(entry => entry.0)
}

type Referee {
  game: HostProcess,
  rng: Rng,
  bytes_read: Size = 0,
  screen: Text = "",  // What was printed since the last reply, on one line.
  yours: Int = 50,
  computers: Int = 50,
  as_setter: Record = Record {},
  as_guesser: Record = Record {},
  answers: Set<Thing> = Set(),
  solutions: List<(Thing, List<Trait>)> = [],  // The riddles that are over.
  entries: List<Text> = [],                    // How `journal` should list them.
  margins: List<Int> = [],                     // What the player won each earlier duel by.
  has_journal: Bool = false,
  has_swapped: Bool = false,  // in the riddle that the player is setting
}

fn Referee.listen(edit self) {
  expect becomes_true(1s, () => @game.stdout().size > @bytes_read)
  printed = @game.stdout()
  @screen = printed[@bytes_read..].words().list().join(" ")
  @bytes_read = printed.size
}

fn Referee.reply(edit self, line: Str) {
  @game.type_text("{line}\n")
  @listen()
}

fn Referee.record(self) -> Text {
  "Duels: you have won {@margins.count(margin => margin > 0)}, lost "
    + "{@margins.count(margin => margin < 0)} and drawn {@margins.count(margin => margin == 0)}."
}

// With a journal, this now and then kills the game first, and makes the move in a new run.
fn Referee.make_move(edit self, line: Str) {
  if @has_journal and @rng.below(4) == 0 {
    question = copy (@screen.split_text("> ").last() else panic("nothing was asked"))
    @game.signal(:kill)
    @game = start_command("--journal j --rounds 1 --seed 0")
    @bytes_read = 0
    @listen()
    expect @sees("{@record()} We carry on. You have {@yours}, and I have {@computers}.")
    expect @screen.ends_with("> {question}")

    @reply("journal")
    entries = if @entries.is_empty() { "No riddles yet." } else { @entries.join(" ") }
    expect @screen == "{@record()} {entries} > {question}"
  }

  @reply(line)
}

fn Referee.note_riddle(edit self, whose: Str, answer: Thing, clues: [Trait], gain: Int) {
  @solutions.push((answer, clues))
  number = if gain > 0 { "+{gain}" } else { "{gain}" }
  @entries.push("{whose} {answer.title}: {typed(clues)} ({number})")
}

fn Referee.sees(self, text: Str) -> Bool { @screen.contains(text) }

fn Referee.skip_past(edit self, text: Str) {
  (_, some(rest)) = @screen.cut_text(text) else panic("no '{text}' in: {@screen}")
  @screen = copy rest
}

// The thing that's named on the screen between these words.
fn Referee.thing_between(self, opening: Str, closing: Str) -> Thing {
  Thing.all.first_where(thing => @sees("{opening}{thing.title}{closing}"))
    else panic("no thing follows '{opening}' in: {@screen}")
}

fn clue_line(number: Int, count: Int, clue: Trait) -> Text {
  "Clue {number} of {count} [{clue.name}]: {clue.entry().clue}"
}

// The clues that the solution on the screen lists.
fn Referee.explained_clues(self) -> List<Trait> {
  var clues = List<Trait>()
  loop {
    next = Trait.all.first_where(clue => {
      line = " {clues.size + 1}. {clue.entry().clue.trim_suffix(".")}"
      @sees("{line}.") or @sees("{line} (")
    })

    clues.push(next else return clues)
  }
}

// What a guess wins, or loses if it's negative.
fn winnings(is_right: Bool, stake: Int, hidden_count: Int, setters_points: Int) -> Int {
  if not is_right { return -stake }
  if hidden_count == 0 { 0 } else { min(stake + stake * hidden_count, setters_points) }
}

fn Referee.pay_player(edit self, points: Int) {
  @yours += points
  @computers -= points
  expect @yours >= 0 and @computers >= 0
  expect @sees(
    if points == 0 {
      "No points change hands."
    } else if points > 0 {
      "You win {points} point"
    } else {
      "I win {-points} point"
    }
  )
  expect @sees("You have {@yours}, and I have {@computers}.")
}

fn Referee.offer(self, odds: Int) -> Text {
  if @computers >= odds * min(5, @yours) { return "Pays {odds} to 1." }
  "Pays {odds} to 1, but I have only {@computers} point"
}

// Waits for some of the computer's clues, and returns them with how many its riddle has.
fn Referee.hear_clues(edit self) -> (List<Trait>, Int) {
  count = [3, 4, 5].first_where(count => @sees("Clue 1 of {count} ")) else panic("no clue")
  var shown = List<Trait>()
  for number in 1..=@rng.between(1, count) {
    if number > 1 { @make_move("") }
    shown.push(
      Trait.all.first_where(clue => @sees(clue_line(number, count, clue))) else panic("no clue")
    )
    expect not @sees("Clue {number + 1} of")
    expect @sees(if number < count { @offer(1 + count - number) } else { "That's all." })
  }

  (shown, count)
}

fn Referee.solve_riddle(edit self) {
  (shown, count) = @hear_clues()
  hidden_count = count - shown.size
  limit = if hidden_count == 0 { 1 } else { min(5, @yours) }
  @reply("comb {limit + 1}")
  expect @sees("stake") and not @sees("The answer is")

  // The player gives up, names anything at all, or names something that fits.
  named = match @rng.below(6) {
    0 => none
    1 => @rng.choice(Thing.all)
    else => @rng.choice(holders(shown))
  }

  stake = if named is none { 1 } else { @rng.between(1, limit) }
  @make_move(if named is some(thing) { "{thing.title} {stake}" } else { "give up" })

  answer = @thing_between("The answer is the ", ".")
  clues = @explained_clues()
  expect clues.size == count and clues[..shown.size] == shown
  expect holders(clues) == [answer]
  expect @answers.add(answer)

  decoy = if @sees("You fell for my decoy!") {
    named else panic("nothing was named")
  } else {
    @thing_between("My decoy was the ", ".")
  }

  for lures in 1..count {
    favorites = @as_guesser.favorites(clues[..lures])
    expect favorites.has(decoy) and not favorites.has(answer)
  }

  gain = winnings(named == answer, stake, hidden_count, @computers)
  @pay_player(gain)
  @note_riddle("My", answer, clues, gain)
  if named is some(thing) and hidden_count > 0 { @as_guesser.note(thing, shown) }
}

// Sets a fair riddle, often after an ambiguous draft. It may repeat an old riddle, or borrow some
// of its clues.
fn Referee.draft_riddle(edit self) -> (Thing, List<Trait>) {
  loop {
    (_, old_clues) = @solutions[@rng.below(@solutions.size)]
    borrowed = old_clues.first_items(if @rng.below(2) == 0 { 0 } else { @rng.between(1, 5) })
    answer = @rng.choice(holders(borrowed)) else panic("an old answer fits its clues")
    count = @rng.between(max(3, borrowed.size), 5)
    clues = fair_clues(answer, borrowed, count, edit @rng) else continue
    @make_move(answer.title)

    draft = clues[..3]
    if holders(draft) != [answer] {
      @reply(typed(draft))
      rival = @thing_between("Refused: that also fits the ", ".")
      expect rival != answer and holders(draft).has(rival)
    }

    @reply(typed(clues))
    expect @sees("That's a fair riddle.")
    return (answer, clues)
  }
}

// The thing that the computer has just named, and its stake unless it's waiting.
fn Referee.hear_hunch(self) -> (Thing, Int?) {
  if @sees("so I'll wait.") { return (@thing_between("The ", ", perhaps?"), none) }
  if @sees("Now it can only be") { return (@thing_between("can only be the ", "."), 1) }

  stake =
    [1, 2, 3, 4, 5].first_where(stake => @sees("I stake {stake} on it!")) else panic("no stake")
  (@thing_between("sure that it's the ", ","), stake)
}

// How likely the computer should find a thing that fits the player's clues.
fn Referee.weigh(self, thing: Thing, clues: [Trait]) -> Int {
  var weight = 1
  for clue in clues {
    weight *= if @solutions.any(((answer, given)) => answer == thing and given.has(clue)) {
      2 * @as_setter.weight(@as_setter.likes_tricks())
    } else {
      @as_setter.weight(is_stretch(thing, clue))
    }
  }

  weight
}

// What the computer should stake on a guess that's right `weight` times in `total`.
fn Referee.due_stake(self, weight: Int, total: Int, hidden_count: Int) -> Int? {
  if hidden_count == 0 { return 1 }

  var stake = 1
  while stake < @computers and stake * total < 5 * weight { stake += 1 }

  misses = total - weight
  full_profit = weight * stake * (1 + hidden_count) - misses * stake
  if full_profit <= (hidden_count - 1) * total { return none }

  while winnings(true, stake - 1, hidden_count, @yours) == @yours { stake -= 1 }

  if weight * winnings(true, stake, hidden_count, @yours) > misses * stake { stake } else { none }
}

fn Referee.check_hunch(self, named: Thing, stake: Int?, shown: [Trait], hidden_count: Int) {
  weights = holders(shown).map(thing => @weigh(thing, shown))
  weight = @weigh(named, shown)
  expect holders(shown).has(named) and weight == weights.max()
  expect hidden_count == 0 or @sees(" {100 * weight / weights.sum()}% sure")
  expect stake == @due_stake(weight, weights.sum(), hidden_count)
}

// Asks for a swap, which is often one that can't be made. If it's made, the new clue takes the old
// one's place in `clues`.
fn Referee.try_swap(edit self, answer: Thing, edit clues: List<Trait>, shown: [Trait]) {
  listed = Trait.all.filter(clue => is_listed(answer, clue))
  outgoing = @rng.choice(if @rng.below(6) == 0 { listed } else { clues }) else panic("no clue")
  incoming =
    @rng.choice(if @rng.below(6) == 0 { Trait.all[..] } else { listed[..] }) else panic("no clue")
  @make_move("swap {outgoing.name} {incoming.name}")
  expect not @sees("Clue ") and not @sees("% sure") and not @sees("You have ")

  if @has_swapped {
    expect @sees("You've already swapped a clue in this riddle.")
  } else if clues.find(outgoing) is some(at)
      and not shown.has(outgoing)
      and not clues.has(incoming) {
    var wanted = copy clues
    wanted[at] = incoming
    if holders(wanted) == [answer] {
      expect @sees("Swapped {outgoing.name} for {incoming.name}.")
      clues = wanted
      @has_swapped = true
    } else if is_listed(answer, incoming) {
      rival = @thing_between("Refused: that also fits the ", ".")
      expect rival != answer and holders(wanted).has(rival)
    } else {
      expect @sees("isn't true of the {answer.title}.")
    }
  } else {
    expect @sees("Refused: ")
  }

  hidden = clues.filter(clue => not shown.has(clue))
  expect @sees(
    if hidden.size == 1 {
      "> Enter reveals your last clue."
    } else {
      "> Reveal which: {hidden.map(clue => clue.name).join(", ")}?"
    }
  )
}

fn Referee.set_riddle(edit self) {
  (answer, drafted) = @draft_riddle()
  @has_swapped = false
  var clues = copy drafted, shown = List<Trait>()
  for number in 1..=drafted.size {
    while @rng.below(3) == 0 { @try_swap(answer, edit clues, shown) }

    shown.push(@rng.choice(clues.filter(clue => not shown.has(clue))) else panic("none is hidden"))
    @make_move(shown[number - 1].name)
    expect @sees(clue_line(number, clues.size, shown[number - 1]))

    (named, staked) = @hear_hunch()
    @check_hunch(named, staked, shown, clues.size - number)
    stake = staked else continue
    expect stake <= @computers
    expect @sees("The answer is the {answer.title}.")
    gain = -winnings(named == answer, stake, clues.size - number, @yours)
    @pay_player(gain)

    liked_tricks = @as_setter.likes_tricks()
    @as_setter.note(answer, shown[..min(number, clues.size - 1)])
    expect @sees("So you like to stretch") == (@as_setter.likes_tricks() and not liked_tricks)
    expect @sees("You've been speaking plainly") == (liked_tricks and not @as_setter.likes_tricks())
    @answers.add(answer)
    @note_riddle("Your", answer, copy shown + clues.filter(clue => not shown.has(clue)), gain)
    return
  }

  panic("the computer never guessed")
}

// A duel has at most 20 rounds, so that the computer has no need to reuse an answer.
fn Referee.play(edit self, rounds: Int) {
  require rounds <= 20

  @listen()
  expect @sees(@record()) == @has_journal and not @sees("We carry on.")
  for turn in 0..2 * rounds {
    if @yours == 0 or @computers == 0 { break }

    is_computers = turn % 2 == 0
    whose = if is_computers { "my" } else { "your" }
    @skip_past("== Round {turn / 2 + 1} of {rounds}: {whose} riddle ==")
    if is_computers { @solve_riddle() } else { @set_riddle() }
  }

  expect @sees(match (@yours - @computers).sign() {
    1 => "You win the duel"
    0 => "The duel is a draw."
    else => "I win the duel"
  })

  expect @game.wait_for_exit(1s) == 0
}

// Plays one duel with no journal, and returns the player's points at the end.
pub fn play_duel(rounds: Int, seed: Int) -> Int {
  game = start_command("--rounds {rounds} --seed {seed}")
  var referee = Referee { game, rng: random.stream(seed, 1) }
  referee.play(rounds)
  referee.yours
}

// Plays duels with one journal, and returns how many riddles were forgotten between them.
pub fn play_rivalry(duels: Int, rounds: Int, seed: Int) -> Int {
  command = "--journal j --rounds {rounds} --seed {seed}"
  var referee = Referee {
    game: start_command(command),
    rng: random.stream(seed, 1),
    has_journal: true,
  }

  var forgotten = 0
  referee.play(rounds)
  for _ in 1..duels {
    forgotten += max(referee.solutions.size - 40, 0)
    referee = Referee {
      ..referee,
      game: start_command(command),
      bytes_read: 0,
      yours: 50,
      computers: 50,
      answers: Set.of(referee.solutions.last_items(8).map(((answer, _)) => answer)),
      solutions: referee.solutions.last_items(40),
      entries: referee.entries.last_items(40),
      margins: copy referee.margins + [referee.yours - referee.computers],
    }

    referee.play(rounds)
  }

  forgotten
}
