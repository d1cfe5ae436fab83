// The proofs in support.stet trust the seats that they're given. So this plays random histories on
// the real server, and compares the desk with a plain model of the brief.
import calls { Edit }
import server/scenarios { TestClient }
import ./account { joined }
import ./claims
import ./decisions
import ./desk
import ./main { play }
import ./records { Status }
import ./statements { Answer }
import ./studio { open_studio, Studio }

// Ann and Bo are in the session book, Cy is credited on Di's word, and Di isn't credited. Each has
// made one claim, so a player's number is also their claim's.
type Player = Int where 0 <= it <= 3
data Reply { witness: Player, claimant: Player, verdict: Verdict }
type Step = reply(Reply) | all_confirm(Player) | accept(Player) | reopen(Player) | withdraw(Player)

data Model { statuses: List<Status>, verdicts: Map<(Int, Int), Verdict> = Map() }

fn Model.is_credited(self, player: Int) -> Bool { player != 3 or @statuses[player] is :accepted }

fn Model.has_confirmed(self, witness: Int, claimant: Int) -> Bool {
  @verdicts.get((witness, claimant)) == some(:confirm)
}

fn Model.confirmations(self, claimant: Int) -> Int {
  [0, 1, 2, 3].count(witness => {
    owes_credit = (witness, claimant) == (2, 3)
      or (@statuses[witness] is :accepted and @has_confirmed(claimant, witness))
    @has_confirmed(witness, claimant) and @is_credited(witness) and not owes_credit
  })
}

data World { studio: Studio, clients: List<TestClient>, ids: List<Text>, model: Model }

fn World.reply(edit self, witness: Int, claimant: Int, verdict: Verdict) {
  earlier = @model.verdicts.get((witness, claimant)).map(it => Answer { verdict: it, words: "So." })
  change = Edit<Answer?>.of(earlier, Answer { verdict, words: "So." })
  is_allowed =
    witness != claimant and @model.is_credited(witness) and @model.statuses[claimant] is :open
  expect (@clients[witness].send(Server.statements.answer(@ids[claimant], change)) fails _)
    != is_allowed
  if is_allowed { @model.verdicts[(witness, claimant)] = verdict }
}

// Sends a call that should only work if the claim's status is `from`.
fn World.move(edit self, claimant: Int, from: Status, to: Status) {
  (id, archivist) = (copy @ids[claimant], copy @studio.archivist)
  response = match to {
    :accepted =>
      archivist.post_call(Server.decisions.accept(id, @studio.grounds(id), "", "A photo."))
    :open => archivist.post_call(Server.decisions.reopen(id, @studio.grounds(id)))
    else => @clients[claimant].post_call(Server.claims.withdraw(id))
  }

  if @model.statuses[claimant] == from {
    expect response.status() < 300
    @model.statuses[claimant] = to
  }
}

fn new_world() -> World {
  studio = open_studio()
  clients: List<TestClient> = [
    studio.player("ann", :drums),
    studio.player("bo", :piano),
    studio.player("cy", :flute, on_word_of: ["di"]),
    joined("di"),
  ]

  ids = clients.map(client => studio.claim_by(client, :percussion))
  World { studio, clients, ids, model: Model { statuses: List.filled(4, Status.open) } }
}

test "the desk agrees with a plain model, whatever happens" (steps: List<Step>) with scenarios {
  set_time_limit(2m)
  play(() => {
    var world = new_world()
    for step in steps {
      match step {
        :reply(given) => world.reply(given.witness, given.claimant, given.verdict)
        :all_confirm(claimant) => for witness in 0..4 { world.reply(witness, claimant, :confirm) }
        :accept(claimant) => world.move(claimant, :open, :accepted)
        :reopen(claimant) => world.move(claimant, :accepted, :open)
        :withdraw(claimant) => world.move(claimant, :open, :withdrawn)
      }

      for claimant, row in world.studio.archivist.send(Server.desk.list(none)) {
        expected = world.model.confirmations(claimant)
        expect row.status == world.model.statuses[claimant]
        expect row.tally.confirmations == expected and row.tally.is_ready == (expected >= 2)
      }
    }
  })
}
