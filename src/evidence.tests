// Plays random histories on the real server, and compares the desk, what each player is asked and
// their mail with a plain model of the rules in NOTES.md. The model shares no code with the server.
import calls { Edit, Seen }
import server/scenarios { checkpoint, TestClient, wait }
import ../share/parts { Instrument, InstrumentName, Part }
import ../share/sources { Source }
import ./account { joined }
import ./claims
import ./credits { Entry }
import ./decisions
import ./desk
import ./main { play }
import ./musicians { Match }
import ./people { id_of }
import ./records { Name, Status }
import ./statements { Answer }
import ./studio { open_studio, Studio }

// The model's parts. The last two aren't in the list, and are spelled differently each time.
table Played | instrument: Instrument | spelling: Str {
  drums      | :drums                 | ""
  piano      | :piano                 | ""
  flute      | :flute                 | ""
  organ      | :organ                 | ""
  trumpet    | :trumpet               | ""
  percussion | :percussion            | ""
  steel_pan  | :other                 | "Steel pan"
  cello      | :other                 | "Cello"
}

fn Played.typed(self, turn: Int) -> InstrumentName {
  if @spelling.is_empty() { return "" }
  spellings = [Text(@spelling), @spelling.upper_ascii(), " {@spelling.replace(" ", ",  ")}. "]
  InstrumentName.of(spellings[turn % 3]) else never
}

// The names that credits mention, each with the part that it's credited with when it is. The first
// four are also the names on the players' accounts, but any name can be matched to any player.
table Billing | spelling: Str | part: Played {
  ann         | "Ann"         | :drums
  bo          | "Bo"          | :piano
  cy          | "Cy"          | :flute
  di          | "Di"          | :steel_pan
  sticks      | "Sticks"      | :organ
  joe         | "Old Joe"     | :trumpet
}

type Player = Int where 0 <= it <= 3
type Vouchers = List<Billing> where it.size <= 3

// Picks a claim, by counting round those that have been made.
type Pick = Int where 0 <= it <= 7

type Step =
  | reply(Player, Pick, Verdict)
  | all_confirm(Pick)
  | move(Pick, Status)
  | accept_on_word(Pick, Vouchers)
  | claim_percussion(Player)
  | claim_organ(Player)
  | claim_steel_pan(Player)
  | claim_cello(Player)
  | set_credit(Billing, Vouchers)
  | remove_credit(Billing)
  | set_match(Billing, Player?)

// ## The model

data Filed {
  claimant: Int,
  part: Played,
  status: Status = :open,
  verdicts: Map<Int, Verdict> = Map(),
  vouchers: List<Billing> = [],
}

data Model {
  credits: Map<Billing, List<Billing>> = Map(),  // with whose word each rests on
  matches: Map<Billing, Int> = Map(),
  claims: List<Filed> = [],
}

fn Model.accepted_claims_of(self, player: Int) -> List<Filed> {
  @claims.filter(it => it.claimant == player and it.status is :accepted)
}

fn Model.has_part(self, player: Int, part: Played) -> Bool {
  @credits.any((name, _) => @matches.get(name) == some(player) and name.part == part)
    or @accepted_claims_of(player).any(it => it.part == part)
}

fn Model.is_credited(self, player: Int) -> Bool { Played.all.any(part => @has_part(player, part)) }

fn Model.names_player(self, vouchers: [Billing], player: Int) -> Bool {
  vouchers.any(voucher => (@matches.get(voucher) else Int(voucher)) == player)
}

fn Model.owes_credit(self, witness: Int, claimant: Int) -> Bool {
  owes_known_credit = @credits.any((name, vouchers) => {
    @matches.get(name) == some(witness) and @names_player(vouchers, claimant)
  })

  owes_known_credit or @accepted_claims_of(witness).any(it => {
    it.verdicts.get(claimant) == some(:confirm) or @names_player(it.vouchers, claimant)
  })
}

fn Model.tally(self, filed: Filed) -> Tally {
  confirmers = [0, 1, 2, 3].filter(it => filed.verdicts.get(it) == some(:confirm))
  counted = confirmers.count(it => @is_credited(it) and not @owes_credit(it, filed.claimant))
  Tally {
    confirmations: counted,
    discounted: confirmers.size - counted,
    disputes: filed.verdicts.values().count(it => it is :dispute),
    is_ready: counted >= 2,
  }
}

fn Model.is_witness(self, player: Int, filed: Filed) -> Bool {
  player != filed.claimant and @is_credited(player)
}

fn Model.may_answer(self, player: Int, filed: Filed) -> Bool {
  filed.status is :open and @is_witness(player, filed)
}

fn Model.is_waiting_on(self, player: Int, at: Int) -> Bool {
  @claims.get(at) is some(filed) and @may_answer(player, filed) and not filed.verdicts.has(player)
}

fn Model.open_claimants(self, part: Played) -> List<Int> {
  @claims.filter(it => it.status is :open and it.part == part).map(it => it.claimant)
}

fn Model.may_move(self, filed: Filed, to: Status) -> Bool {
  if to is not :open { return filed.status is :open }
  if filed.status is :declined and @has_part(filed.claimant, filed.part) { return false }
  filed.status is :accepted | :declined and not @open_claimants(filed.part).has(filed.claimant)
}

// ## Taking a step on both

data World {
  studio: Studio,
  clients: List<TestClient>,
  account_ids: List<Text>,
  claim_ids: List<Text> = [],
  model: Model = Model {},
}

fn World.take_step(edit self, step: Step) {
  count = @claim_ids.size
  match step {
    :reply(witness, pick, verdict) => @reply(witness, pick % count, verdict)
    :all_confirm(pick) => for witness in 0..4 { @reply(witness, pick % count, :confirm) }
    :move(pick, to) => @move(pick % count, to, [])
    :accept_on_word(pick, vouchers) => @move(pick % count, :accepted, vouchers)
    :claim_percussion(player) => @make_claim(player, :percussion)
    :claim_organ(player) => @make_claim(player, :organ)
    :claim_steel_pan(player) => @make_claim(player, :steel_pan)
    :claim_cello(player) => @make_claim(player, :cello)
    :set_credit(name, vouchers) => @set_credit(name, vouchers)
    :remove_credit(name) => @remove_credit(name)
    :set_match(name, player) => @set_match(name, player.map(it => Int(it)))
  }
}

fn answer_of(verdict: Verdict) -> Answer { Answer { verdict, words: "So." } }

fn World.reply(edit self, witness: Int, at: Int, verdict: Verdict) {
  earlier = @model.claims[at].verdicts.get(witness).map(it => answer_of(it))
  call = Server.statements.answer(@claim_ids[at], Edit<Answer?>.of(earlier, answer_of(verdict)))
  is_allowed = @model.may_answer(witness, @model.claims[at])
  expect (@clients[witness].send(call) fails _) != is_allowed
  if is_allowed { @model.claims[at].verdicts[witness] = verdict }
}

fn spellings(names: [Billing]) -> List<Name> { names.map(it => Name.of(it.spelling) else never) }

// Other evidence is only given if the model says that it's needed.
fn World.move(edit self, at: Int, to: Status, vouchers: [Billing]) {
  (id, filed, archivist) = (copy @claim_ids[at], copy @model.claims[at], copy @studio.archivist)
  seen = @studio.grounds(id)
  on_word_of = spellings(vouchers)
  other_evidence = if @model.tally(filed).is_ready and vouchers.is_empty() {
    ""
  } else {
    "A photograph."
  }

  if to is :accepted and other_evidence != "" {
    expect archivist.send(Server.decisions.accept(id, seen, "", "", on_word_of)) fails _
  }

  response = match to {
    :accepted =>
      archivist.post_call(Server.decisions.accept(id, seen, "", other_evidence, on_word_of))
    :declined => archivist.post_call(Server.decisions.decline(id, seen, "No trace of it."))
    :open => archivist.post_call(Server.decisions.reopen(id, seen))
    :withdrawn => @clients[filed.claimant].post_call(Server.claims.withdraw(id))
  }

  is_allowed = @model.may_move(filed, to)
  is_repeat = to is :withdrawn and filed.status is :withdrawn
  expect (response.status() < 300) == (is_allowed or is_repeat)
  if is_allowed { @model.claims[at] = Filed { ..filed, status: to, vouchers } }
}

fn World.make_claim(edit self, player: Int, part: Played) {
  typed = Part { instrument: part.instrument, name: part.typed(@claim_ids.size) }
  call = Server.claims.make(@studio.session_id, typed, "I was there.")
  if @model.has_part(player, part) or @model.open_claimants(part).has(player) {
    expect @clients[player].send(call) fails e and e.kind is :invalid
  } else {
    @claim_ids.push(@clients[player].send(call))
    @model.claims.push(Filed { claimant: player, part })
  }
}

fn World.known_credit(self, name: Billing) -> credits.KnownCredit? {
  listed = @studio.archivist.send(Server.credits.on_session(@studio.session_id))
  listed.filter_map(it => copy it.known).first_where(it => it.entry.name == name.spelling)
}

fn World.set_credit(edit self, name: Billing, vouchers: [Billing]) {
  on_word_of = spellings(vouchers)
  source = if vouchers.is_empty() { Source.session_book } else { Source.word }
  if @known_credit(name) is some(known) {
    change = Edit.of(known.entry, Entry { ..known.entry, source, on_word_of })
    _ = @studio.archivist.send(Server.credits.correct(@studio.session_id, known.id, change))
  } else {
    part = Part { instrument: name.part.instrument, name: name.part.typed(0) }
    entry = Entry { name: name.spelling, part, source, on_word_of }
    @studio.archivist.send(Server.credits.add(@studio.session_id, entry))
  }

  @model.credits[name] = vouchers
}

fn World.remove_credit(edit self, name: Billing) {
  known = @known_credit(name) else return
  @studio.archivist.send(Server.credits.remove(@studio.session_id, Seen.of(known)))
  _ = @model.credits.swap_remove(name)
}

fn World.set_match(edit self, name: Billing, player: Int?) {
  account_id = @model.matches.get(name).map(it => copy @account_ids[it])
  seen = Seen.of(Match { name: name.spelling, account_id })
  call = Server.musicians.set_match(seen, player.map(it => copy @account_ids[it]))
  is_in_archive = account_id is not none
    or @model.credits.any((credited, vouchers) => credited == name or vouchers.has(name))
    or @model.claims.any(it => it.vouchers.has(name))
  expect (@studio.archivist.send(call) fails _) != is_in_archive
  if not is_in_archive { return }
  if player is some(it) { @model.matches[name] = it } else { _ = @model.matches.swap_remove(name) }
}

// ## Comparing them

fn World.compare_desk(self) {
  rows = @studio.archivist.send(Server.desk.list(none))
  expect rows.map(row => copy row.id) == @claim_ids
  for at, filed in @model.claims {
    expect rows[at].status == filed.status
    expect rows[at].tally == @model.tally(filed)
    expect rows[at].witness_count == [0, 1, 2, 3].count(it => @model.is_witness(it, filed))
    expect rows[at].has_rival
      == (filed.status is :open and @model.open_claimants(filed.part).size > 1)
  }
}

fn World.compare_questions(self, player: Int) {
  var expected = List<(Text, Answer?, Bool)>()
  for at, filed in @model.claims {
    answer = filed.verdicts.get(player).map(it => answer_of(it))
    may_answer = @model.may_answer(player, filed)
    if may_answer or answer is not none { expected.push((@claim_ids[at], answer, may_answer)) }
  }

  asked = @clients[player].send(Server.statements.questions())
  expect asked.map(it => (copy it.claim_id, copy it.answer, it.may_answer)) == expected
}

// Whichever step gave a player a new claim to answer, they're told of it.
fn World.compare_mail(self, earlier: Model) {
  since = checkpoint()
  wait(61m)
  for player in 0..4 {
    has_news = any at in 0..@model.claims.size {
      @model.is_waiting_on(player, at) and not earlier.is_waiting_on(player, at)
    }

    if has_news {
      expect since.outgoing_calls("MAIL {Billing.all[player].name}@example.com")
        .any(it => it.body.contains("to answer"))
    }
  }
}

// Ann and Bo are in the session book, and Ann is there as Sticks too. Cy is credited on Old Joe's
// word and Di's, and Di isn't credited. Each has claimed percussion.
fn new_world() -> World {
  (studio, names) = (open_studio(), Billing.all[..4].map(it => Text(it.name)))
  clients = names.map(name => joined(name))
  var world = World { studio, clients, account_ids: names.map(it => id_of(studio.archivist, it)) }
  for name in [Billing.ann, :bo, :sticks] { world.set_credit(name, []) }
  world.set_credit(:cy, [:joe, :di])
  for (name, player) in [(Billing.ann, 0), (:bo, 1), (:cy, 2), (:sticks, 0)] {
    world.set_match(name, player)
  }

  for player in 0..4 { world.make_claim(player, :percussion) }
  world
}

// If everyone begins by confirming every claim, a single step can change what counts.
// Waiting for mail is slow, so that's only done for the last `mailed_steps`.
fn play_history(steps: [Step], is_busy: Bool, mailed_steps: Int) {
  play(() => {
    var world = new_world()
    if is_busy {
      for pick in 0..4 { world.take_step(:all_confirm(pick)) }
    }

    first_mailed = steps.size - mailed_steps
    for at, step in steps {
      if at == first_mailed { wait(61m) }
      earlier = copy world.model
      world.take_step(step)
      world.compare_desk()
      for player in 0..4 { world.compare_questions(player) }
      if at >= first_mailed { world.compare_mail(earlier) }
    }
  })
}

test "the server agrees with a plain model, whatever happens" (steps: List<Step>, is_busy: Bool)
    with scenarios {
  set_time_limit(5m)
  play_history(steps, is_busy, 1)
}

test "the server agrees with the model about other instruments" with scenarios {
  set_time_limit(2m)
  steps: List<Step> = [
    :claim_steel_pan(0),
    :claim_steel_pan(0),
    :claim_cello(0),
    :claim_steel_pan(1),
    :move(4, :declined),
    :claim_steel_pan(0),
    :move(4, :open),
    :set_credit(:di, []),
    :set_match(:di, 3),
    :claim_steel_pan(3),
    :claim_cello(3),
    :move(5, :accepted),
    :claim_cello(0),
    :set_match(:di, 2),
    :claim_steel_pan(2),
  ]

  play_history(steps, false, 0)
}

// A quick run draws only a few histories, so this one has every kind of step.
test "the server agrees with the model through a tangled history" with scenarios {
  set_time_limit(2m)
  steps: List<Step> = [
    :move(0, :declined), :move(3, :accepted), :all_confirm(1), :move(3, :open), :move(3, :declined),
    :claim_percussion(3), :all_confirm(4), :move(3, :open), :set_match(:di, 1), :set_match(:joe, 3),
    :set_credit(:joe, [:bo]), :set_credit(:sticks, [:cy, :joe]), :set_match(:sticks, none),
    :claim_organ(0), :reply(1, 5, :dispute), :reply(2, 1, :pass), :move(2, :accepted),
    :remove_credit(:cy), :remove_credit(:ann), :move(1, :withdrawn), :move(1, :open),
    :move(0, :open), :accept_on_word(0, [:cy, :sticks]), :all_confirm(4), :set_match(:sticks, 3),
    :move(0, :open), :accept_on_word(0, []),
  ]

  play_history(steps, each(true, false), steps.size)
}
