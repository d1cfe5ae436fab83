// Plays random histories on the real server, and compares the desk, what each player is asked and
// their mail with a plain model of the rules in NOTES.md. The model shares no code with the server.
import calls { Edit, Seen }
import server/scenarios { checkpoint, TestClient, wait }
import ../share/parts { Instrument, InstrumentName, Part }
import ../share/sources { Source }
import ../share/tracks { Track }
import ./account { joined, signed_in }
import ./claims
import ./credits { Entry }
import ./decisions
import ./desk
import ./main { play }
import ./musicians { Match }
import ./people { id_of }
import ./records { Name, Status, Verdict }
import ./reminders
import ./review
import ./songs
import ./statements { Answer }
import ./studio { open_studio, Studio, three_songs }
import ./support { Tally }

// The model's parts. The last two aren't in the list, and are spelled differently each time.
table Played | instrument: Instrument | spelling: Str {
  drums      | :drums                 | ""
  piano      | :piano                 | ""
  flute      | :flute                 | ""
  organ      | :organ                 | ""
  trumpet    | :trumpet               | ""
  percussion | :percussion            | ""
  steel_pan  | :other                 | "Steel pan"
  cello      | :other                 | "Cello"
}

fn Played.typed(self, turn: Int) -> InstrumentName {
  if @spelling.is_empty() { return "" }
  spellings = [Text(@spelling), @spelling.upper_ascii(), " {@spelling.replace(" ", ",  ")}. "]
  InstrumentName.of(spellings[turn % 3]) else never
}

// The names that credits mention, each with the part that it's credited with when it is. The first
// four are also the names on the players' accounts, but any name can be matched to any player.
table Billing | spelling: Str | part: Played {
  ann         | "Ann"         | :drums
  bo          | "Bo"          | :piano
  cy          | "Cy"          | :flute
  di          | "Di"          | :steel_pan
  sticks      | "Sticks"      | :organ
  joe         | "Old Joe"     | :trumpet
}

type Player = Int where 0 <= it <= 3
type Vouchers = List<Billing> where it.size <= 3

// Picks a claim, by counting round those that have been made.
type Pick = Int where 0 <= it <= 7

// The model knows a song by the place that it began in, from 0. A step has a bit for each, and none
// if the songs aren't known.
type SongBits = Int where 0 <= it <= 7
type SongPick = Int where 0 <= it <= 2

fn songs_in(bits: Int) -> List<Int> { [0, 1, 2].filter(song => (bits >> song) % 2 == 1) }

type Step =
  | reply(Player, Pick, Verdict)
  | all_confirm(Pick)
  | move(Pick, Status)
  | accept_on_word(Pick, Vouchers)
  | claim_percussion(Player)
  | claim_organ(Player)
  | claim_steel_pan(Player)
  | claim_cello(Player)
  | set_credit(Billing, Vouchers)
  | remove_credit(Billing)
  | set_match(Billing, Player?)
  | claim_organ_on(Player, SongBits)
  | claim_drums_on(Player, SongBits)
  | tick(Player, Pick, SongBits)
  | grant(Pick, SongBits)
  | credit_songs(Billing, SongBits)
  | song_to_end(SongPick)
  | remind(Player?, Pick)  // The archivist sends it, if no player does.
  | wait_four_days

// ## The model

data Filed {
  claimant: Int,
  part: Played,
  status: Status = :open,
  verdicts: Map<Int, Verdict> = Map(),
  vouchers: List<Billing> = [],
  songs: List<Int> = [],
  ticks: Map<Int, List<Int>> = Map(),
  granted: List<Int> = [],
  waiting_since: Int = 0,  // when it was made, or last had a reminder, in ms
}

data Model {
  credits: Map<Billing, List<Billing>> = Map(),  // with whose word each rests on
  credit_songs: Map<Billing, List<Int>> = Map(),
  matches: Map<Billing, Int> = Map(),
  claims: List<Filed> = [],
}

fn Model.accepted_claims_of(self, player: Int) -> List<Filed> {
  @claims.filter(it => it.claimant == player and it.status is :accepted)
}

// A credit of either kind. `player` is none for an unmatched name.
data Holding { player: Int?, part: Played, songs: List<Int>, is_known: Bool }

fn Model.holdings(self) -> List<Holding> {
  known = @credits.keys().map(name => Holding {
    player: @matches.get(name),
    part: name.part,
    songs: @credit_songs.get(name) else [],
    is_known: true,
  })

  known + @claims.filter(it => it.status is :accepted).map(it => {
    Holding { player: it.claimant, part: it.part, songs: it.granted, is_known: false }
  })
}

fn Model.is_credited(self, player: Int) -> Bool { @holdings().any(it => it.player == player) }

fn may_cover(songs: [Int], song: Int) -> Bool { songs.is_empty() or songs.has(song) }

fn clash(one: [Int], other: [Int]) -> Bool {
  [0, 1, 2].any(it => may_cover(one, it) and may_cover(other, it))
}

fn Model.holders(self, filed: Filed) -> List<Holding> {
  @holdings().filter(it => it.part == filed.part and clash(it.songs, filed.songs))
}

fn Model.names_player(self, vouchers: [Billing], player: Int) -> Bool {
  vouchers.any(voucher => (@matches.get(voucher) else Int(voucher)) == player)
}

fn Model.owes_credit(self, witness: Int, claimant: Int) -> Bool {
  owes_known_credit = @credits.any((name, vouchers) => {
    @matches.get(name) == some(witness) and @names_player(vouchers, claimant)
  })

  owes_known_credit or @accepted_claims_of(witness).any(it => {
    it.verdicts.get(claimant) == some(:confirm) or @names_player(it.vouchers, claimant)
  })
}

fn Model.tally(self, filed: Filed, song_ids: [Text]) -> Tally {
  confirmers = [0, 1, 2, 3].filter(it => filed.verdicts.get(it) == some(:confirm))
  counted = confirmers.filter(it => @is_credited(it) and not @owes_credit(it, filed.claimant))
  supported =
    filed.songs.filter(song => counted.count(it => (filed.ticks.get(it) else []).has(song)) >= 2)
  Tally {
    confirmations: counted.size,
    discounted: confirmers.size - counted.size,
    disputes: filed.verdicts.values().count(it => it is :dispute),
    is_ready: if filed.songs.is_empty() { counted.size >= 2 } else { supported.size >= 1 },
    supported: supported.map(it => copy song_ids[it]),
  }
}

fn Model.is_witness(self, player: Int, filed: Filed) -> Bool {
  player != filed.claimant and @is_credited(player)
}

fn Model.may_answer(self, player: Int, filed: Filed) -> Bool {
  filed.status is :open and @is_witness(player, filed)
}

fn Model.is_waiting_on(self, player: Int, at: Int) -> Bool {
  @claims.get(at) is some(filed) and @may_answer(player, filed) and not filed.verdicts.has(player)
}

fn Model.open_overlapping(self, filed: Filed) -> List<Filed> {
  @claims.filter(
    it => it.status is :open and it.part == filed.part and clash(it.songs, filed.songs)
  )
}

fn Model.is_barred(self, filed: Filed, counts_known: Bool) -> Bool {
  @open_overlapping(filed).any(it => it.claimant == filed.claimant) or @holders(filed).any(it => {
    is_excepted = it.songs.is_empty() and not filed.songs.is_empty()
    it.player == filed.claimant and not is_excepted and (counts_known or not it.is_known)
  })
}

fn Model.may_move(self, at: Int, to: Status) -> Bool {
  var others = copy self
  filed = others.claims.remove(at)
  if to is not :open { return filed.status is :open }
  filed.status is :accepted | :declined and not others.is_barred(filed, filed.status is :declined)
}

fn may_choose(filed: Filed, songs: [Int]) -> Bool {
  if filed.songs.is_empty() {
    songs.is_empty()
  } else {
    not songs.is_empty() and songs.all(it => filed.songs.has(it))
  }
}

// ## Taking a step on both

data World {
  studio: Studio,
  clients: List<TestClient>,
  account_ids: List<Text>,
  song_ids: List<Text>,
  claim_ids: List<Text> = [],
  model: Model = Model {},
}

fn World.take_step(edit self, step: Step) {
  count = @claim_ids.size
  claimed = @model.claims.map(it => copy it.songs)
  match step {
    :reply(witness, pick, verdict) => @reply(witness, pick % count, verdict, claimed[pick % count])
    :all_confirm(pick) => for witness in 0..4 {
      @reply(witness, pick % count, :confirm, claimed[pick % count])
    }
    :move(pick, to) => @move(pick % count, to, [], claimed[pick % count])
    :accept_on_word(pick, vouchers) =>
      @move(pick % count, :accepted, vouchers, claimed[pick % count])
    :claim_percussion(player) => @make_claim(player, :percussion)
    :claim_organ(player) => @make_claim(player, :organ)
    :claim_steel_pan(player) => @make_claim(player, :steel_pan)
    :claim_cello(player) => @make_claim(player, :cello)
    :set_credit(name, vouchers) => @set_credit(name, vouchers)
    :remove_credit(name) => @remove_credit(name)
    :set_match(name, player) => @set_match(name, player.map(it => Int(it)))
    :claim_organ_on(player, bits) => @make_claim(player, :organ, songs: songs_in(bits))
    :claim_drums_on(player, bits) => @make_claim(player, :drums, songs: songs_in(bits))
    :tick(witness, pick, bits) => @reply(witness, pick % count, :confirm, songs_in(bits))
    :grant(pick, bits) => @move(pick % count, :accepted, [], songs_in(bits))
    :credit_songs(name, bits) => {
      @model.credit_songs[name] = songs_in(bits)
      @set_credit(name, copy @model.credits.get(name) else [])
    }
    :song_to_end(song) =>
      @studio.archivist.send(Server.songs.move(@studio.session_id, @song_ids[song], none))
    :remind(sender, pick) => @remind(sender.map(it => Int(it)), pick % count)
    :wait_four_days => {
      wait(96h, jumps: 4)

      // A long history would outlast their sign-ins.
      @clients = Billing.all[..4].map(it => signed_in(it.name))
      @studio.archivist = signed_in("archivist")
    }
  }
}

fn World.remind(edit self, sender: Int?, at: Int) {
  (id, filed, archivist) = (copy @claim_ids[at], copy @model.claims[at], copy @studio.archivist)
  asked = [0, 1, 2, 3].filter(it => @model.may_answer(it, filed))
  silent = asked.filter(it => not filed.verdicts.has(it))
  is_allowed = checkpoint().at - filed.waiting_since >= 7 * 86_400_000
    and (sender is none or sender == filed.claimant)
    and asked.size > 0
  client = if sender is some(player) { copy @clients[player] } else { copy archivist }
  if not is_allowed {
    expect client.send(Server.reminders.send(id)) fails e and e.kind is :invalid | :not_found
    return
  }

  wait(61m)  // for any other mail to go
  since = checkpoint()
  receipt = client.send(Server.reminders.send(id))
  expect (receipt is :reached_nobody) == (sender is none and silent.is_empty())
  @model.claims[at].waiting_since = since.at
  wait(61m)
  for player in 0..4 {
    mails = since.outgoing_calls("MAIL {Billing.all[player].name}@example.com")
    expect mails.size == silent.count(it => it == player)
  }

  cards = @clients[filed.claimant].send(Server.claims.mine())
  cases = archivist.send(Server.review.of_part(@studio.session_id, @studio.row(id).part)).cases
  expect cards.first_where(it => it.id == id)?.reminders.last?.names.size == asked.size
  expect cases.first_where(it => it.id == id)?.reminders.last?.names.size == silent.size
}

fn World.ids_of(self, songs: [Int]) -> List<Text> { songs.map(it => copy @song_ids[it]) }

fn World.songs_of(self, tracks: [Track]) -> List<Int> {
  tracks.map(track => @song_ids.find(track.id) else never).sorted()
}

fn World.answer_by(self, witness: Int, filed: Filed) -> Answer? {
  verdict = try filed.verdicts.get(witness)
  Answer { verdict, words: "So.", songs: @ids_of(filed.ticks.get(witness) else []) }
}

fn World.reply(edit self, witness: Int, at: Int, verdict: Verdict, songs: [Int]) {
  filed = copy @model.claims[at]
  answer = Answer { verdict, words: "So.", songs: @ids_of(songs) }
  call =
    Server.statements.answer(@claim_ids[at], Edit<Answer?>.of(@answer_by(witness, filed), answer))
  is_allowed = @model.may_answer(witness, filed) and may_choose(filed, songs)
  expect (@clients[witness].send(call) fails _) != is_allowed
  if not is_allowed { return }
  @model.claims[at].verdicts[witness] = verdict
  @model.claims[at].ticks[witness] = if verdict is :confirm { songs } else { [] }
}

fn spellings(names: [Billing]) -> List<Name> { names.map(it => Name.of(it.spelling) else never) }

// Other evidence and a message are only given if the model says that they're needed.
fn World.move(edit self, at: Int, to: Status, vouchers: [Billing], songs: [Int]) {
  (id, filed, archivist) = (copy @claim_ids[at], copy @model.claims[at], copy @studio.archivist)
  (seen, tally) = (@studio.grounds(id), @model.tally(filed, @song_ids))
  (on_word_of, granted) = (spellings(vouchers), @ids_of(songs))
  is_supported = tally.is_ready and granted.all(it => tally.supported.has(it))
  other_evidence = if is_supported and vouchers.is_empty() { "" } else { "A photograph." }
  message = if songs == filed.songs { "" } else { "Not the rest." }
  if to is :accepted and other_evidence != "" {
    expect archivist.send(
      Server.decisions.accept(id, seen, message, "", on_word_of, granted)
    ) fails _
  }

  if to is :accepted and message != "" {
    expect archivist.send(
      Server.decisions.accept(id, seen, "", other_evidence, on_word_of, granted)
    ) fails _
  }

  response = match to {
    :accepted => archivist.post_call(
      Server.decisions.accept(id, seen, message, other_evidence, on_word_of, granted)
    )
    :declined => archivist.post_call(Server.decisions.decline(id, seen, "No trace of it."))
    :open => archivist.post_call(Server.decisions.reopen(id, seen))
    :withdrawn => @clients[filed.claimant].post_call(Server.claims.withdraw(id))
  }

  is_allowed = @model.may_move(at, to) and may_choose(filed, songs)
  is_repeat = to is :withdrawn and filed.status is :withdrawn
  expect (response.status() < 300) == (is_allowed or is_repeat) and response.status() < 500
  if is_allowed {
    @model.claims[at] = Filed {
      ..filed,
      status: to,
      vouchers,
      granted: if to is :accepted { songs } else { [] },
    }
  }
}

fn World.make_claim(edit self, player: Int, part: Played, songs: List<Int> = []) {
  typed = Part { instrument: part.instrument, name: part.typed(@claim_ids.size) }
  call = Server.claims.make(@studio.session_id, typed, "I was there.", @ids_of(songs))
  filed = Filed { claimant: player, part, songs, waiting_since: checkpoint().at }
  if @model.is_barred(filed, true) {
    expect @clients[player].send(call) fails e and e.kind is :invalid
  } else {
    @claim_ids.push(@clients[player].send(call))
    @model.claims.push(filed)
  }
}

fn World.known_credit(self, name: Billing) -> credits.KnownCredit? {
  listed = @studio.archivist.send(Server.credits.on_session(@studio.session_id))
  listed.filter_map(it => copy it.known).first_where(it => it.entry.name == name.spelling)
}

fn World.set_credit(edit self, name: Billing, vouchers: [Billing]) {
  on_word_of = spellings(vouchers)
  songs = @ids_of(@model.credit_songs.get(name) else [])
  source = if vouchers.is_empty() { Source.session_book } else { Source.word }
  if @known_credit(name) is some(known) {
    change = Edit.of(known.entry, Entry { ..known.entry, source, on_word_of, songs })
    _ = @studio.archivist.send(Server.credits.correct(@studio.session_id, known.id, change))
  } else {
    part = Part { instrument: name.part.instrument, name: name.part.typed(0) }
    entry = Entry { name: name.spelling, part, source, on_word_of, songs }
    @studio.archivist.send(Server.credits.add(@studio.session_id, entry))
  }

  @model.credits[name] = vouchers
}

fn World.remove_credit(edit self, name: Billing) {
  known = @known_credit(name) else return
  @studio.archivist.send(Server.credits.remove(@studio.session_id, Seen.of(known)))
  _ = @model.credits.swap_remove(name)
}

fn World.set_match(edit self, name: Billing, player: Int?) {
  account_id = @model.matches.get(name).map(it => copy @account_ids[it])
  seen = Seen.of(Match { name: name.spelling, account_id })
  call = Server.musicians.set_match(seen, player.map(it => copy @account_ids[it]))
  is_in_archive = account_id is not none
    or @model.credits.any((credited, vouchers) => credited == name or vouchers.has(name))
    or @model.claims.any(it => it.vouchers.has(name))
  expect (@studio.archivist.send(call) fails _) != is_in_archive
  if not is_in_archive { return }
  if player is some(it) { @model.matches[name] = it } else { _ = @model.matches.swap_remove(name) }
}

// ## Comparing them

fn World.compare_desk(self) {
  rows = @studio.archivist.send(Server.desk.list(none))
  expect rows.map(row => copy row.id) == @claim_ids
  for at, filed in @model.claims {
    expect rows[at].status == filed.status
    expect rows[at].tally == @model.tally(filed, @song_ids)
    expect rows[at].witness_count == [0, 1, 2, 3].count(it => @model.is_witness(it, filed))
    expect @songs_of(rows[at].songs) == filed.songs and @songs_of(rows[at].granted) == filed.granted

    is_open = filed.status is :open
    others = @model.open_overlapping(filed).filter(it => is_open and it.claimant != filed.claimant)
    expect rows[at].has_rival == (others.size > 0)
    expect @songs_of(rows[at].contested) == [0, 1, 2].filter(song => others.any(it => {
      may_cover(filed.songs, song)
        and may_cover(it.songs, song)
        and (filed.songs + it.songs).has(song)
    }))

    expect rows[at].overlaps_credit
      == (is_open and @model.holders(filed).any(it => it.player != filed.claimant))
  }
}

// Every known credit is listed, and a claim adds a line to a song unless its player has one there.
fn World.compare_sheet(self) {
  listed = @studio.archivist.send(Server.credits.on_session(@studio.session_id))
  holdings = @model.holdings()
  headings: List<Int?> = [none, 0, 1, 2]
  for song in headings {
    here =
      holdings.filter(it => if song is some(one) { it.songs.has(one) } else { it.songs.is_empty() })
    lines = here.filter(
      it => it.is_known or not here.any(other => {
        other.is_known and other.player == it.player and other.part == it.part
      })
    )

    shown = listed.filter(it => if song is some(one) {
      @songs_of(it.songs).has(one)
    } else {
      it.songs.is_empty()
    })

    expect shown.map(it => Int(it.part.instrument)).sorted()
      == lines.map(it => Int(it.part.instrument)).sorted()
  }
}

fn World.compare_questions(self, player: Int) {
  var expected = List<(Text, Answer?, Bool, Bool)>()
  for at, filed in @model.claims {
    (answer, may_answer) = (@answer_by(player, filed), @model.may_answer(player, filed))
    if may_answer or answer is not none {
      expected.push((@claim_ids[at], answer, may_answer, @model.holders(filed).is_empty()))
    }
  }

  asked = @clients[player].send(Server.statements.questions())
  expect asked.map(it => (copy it.claim_id, copy it.answer, it.may_answer, it.holders.is_empty()))
    == expected
}

// Whichever step gave a player a new claim to answer, they're told of it.
fn World.compare_mail(self, earlier: Model) {
  since = checkpoint()
  wait(61m)
  for player in 0..4 {
    has_news = any at in 0..@model.claims.size {
      @model.is_waiting_on(player, at) and not earlier.is_waiting_on(player, at)
    }

    if has_news {
      expect since.outgoing_calls("MAIL {Billing.all[player].name}@example.com")
        .any(it => it.body.contains("to answer"))
    }
  }
}

// Ann and Bo are in the session book, and Ann is there as Sticks too. Cy is credited on Old Joe's
// word and Di's, and Di isn't credited. Each has claimed percussion, without songs.
fn new_world() -> World {
  (studio, names) = (open_studio(songs: three_songs), Billing.all[..4].map(it => Text(it.name)))
  clients = names.map(name => joined(name))
  var world = World {
    studio,
    clients,
    song_ids: studio.song_ids([1, 2, 3]),
    account_ids: names.map(it => id_of(studio.archivist, it)),
  }

  for name in [Billing.ann, :bo, :sticks] { world.set_credit(name, []) }
  world.set_credit(:cy, [:joe, :di])
  for (name, player) in [(Billing.ann, 0), (:bo, 1), (:cy, 2), (:sticks, 0)] {
    world.set_match(name, player)
  }

  for player in 0..4 { world.make_claim(player, :percussion) }
  world
}

// If everyone begins by confirming every claim, a single step can change what counts.
// Waiting for mail is slow, so that's only done for the last `mailed_steps`.
fn play_history(steps: [Step], is_busy: Bool, mailed_steps: Int) {
  play(() => {
    var world = new_world()
    if is_busy {
      for pick in 0..4 { world.take_step(:all_confirm(pick)) }
    }

    first_mailed = steps.size - mailed_steps
    for at, step in steps {
      if at == first_mailed { wait(61m) }
      earlier = copy world.model
      world.take_step(step)
      world.compare_desk()
      world.compare_sheet()
      for player in 0..4 { world.compare_questions(player) }
      if at >= first_mailed { world.compare_mail(earlier) }
    }
  })
}

test "the server agrees with a plain model, whatever happens" (steps: List<Step>, is_busy: Bool)
    with scenarios {
  set_time_limit(5m)
  play_history(steps, is_busy, 1)
}

// Bo, Cy and Di have claimed the organ on some songs, so that any step on those is likely to
// matter.
test "the server agrees with the model about songs, whatever happens" (steps: List<Step>)
    with scenarios {
  set_time_limit(5m)
  opening: List<Step> = [
    :claim_organ_on(1, 3), :claim_organ_on(2, 6), :claim_organ_on(3, 7), :all_confirm(6),
  ]
  play_history(opening + steps, false, 0)
}

test "the server agrees with the model through a tangled history of songs" with scenarios {
  set_time_limit(2m)
  steps: List<Step> = [
    :claim_organ_on(3, 7), :claim_organ_on(0, 1), :claim_organ_on(1, 4), :claim_organ_on(1, 6),
    :tick(0, 4, 1), :tick(1, 4, 2), :tick(2, 4, 3), :tick(1, 4, 3), :tick(1, 5, 2), :tick(2, 5, 0),
    :song_to_end(0), :grant(4, 0), :grant(5, 3), :grant(4, 1), :claim_organ_on(3, 0),
    :claim_organ_on(3, 2), :move(4, :open), :grant(7, 2), :move(4, :open), :move(7, :open),
    :move(7, :withdrawn), :move(4, :open), :move(5, :declined), :credit_songs(:sticks, 5),
    :move(5, :open), :credit_songs(:sticks, 4), :move(5, :open), :grant(5, 1),
    :credit_songs(:sticks, 3), :move(5, :open), :claim_drums_on(0, 2), :claim_drums_on(1, 0),
    :reply(1, 4, :dispute), :claim_organ_on(2, 0), :set_match(:sticks, none), :grant(4, 6),
  ]

  play_history(steps, each(true, false), 0)
}

test "the server agrees with the model about other instruments" with scenarios {
  set_time_limit(2m)
  steps: List<Step> = [
    :claim_steel_pan(0),
    :claim_steel_pan(0),
    :claim_cello(0),
    :claim_steel_pan(1),
    :move(4, :declined),
    :claim_steel_pan(0),
    :move(4, :open),
    :set_credit(:di, []),
    :set_match(:di, 3),
    :claim_steel_pan(3),
    :claim_cello(3),
    :move(5, :accepted),
    :claim_cello(0),
    :set_match(:di, 2),
    :claim_steel_pan(2),
  ]

  play_history(steps, false, 0)
}

// A quick run draws only a few histories, so this one has every kind of step.
test "the server agrees with the model through a tangled history" with scenarios {
  set_time_limit(2m)
  steps: List<Step> = [
    :move(0, :declined), :move(3, :accepted), :all_confirm(1), :move(3, :open), :move(3, :declined),
    :claim_percussion(3), :all_confirm(4), :move(3, :open), :set_match(:di, 1), :set_match(:joe, 3),
    :set_credit(:joe, [:bo]), :set_credit(:sticks, [:cy, :joe]), :set_match(:sticks, none),
    :claim_organ(0), :reply(1, 5, :dispute), :reply(2, 1, :pass), :move(2, :accepted),
    :remove_credit(:cy), :remove_credit(:ann), :move(1, :withdrawn), :move(1, :open),
    :move(0, :open), :accept_on_word(0, [:cy, :sticks]), :all_confirm(4), :set_match(:sticks, 3),
    :move(0, :open), :wait_four_days, :wait_four_days, :remind(0, 0), :accept_on_word(0, []),
  ]

  play_history(steps, each(true, false), steps.size)
}

// The first claims are old enough for a reminder, and there's a try at one after each step.
test "the server agrees with the model about reminders, whatever happens" (
  turns: List<(Step, Player, Bool)>,
) with scenarios {
  set_time_limit(5m)
  var steps: List<Step> = [:reply(1, 0, :pass), :all_confirm(1), :wait_four_days, :wait_four_days]
  for (step, player, is_from_desk) in turns {
    steps.push(step)
    steps.push(:remind(if is_from_desk { none } else { player }, player))
  }

  play_history(steps, false, 0)
}
