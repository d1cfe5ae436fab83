// An archive in the middle of a busy week, for taking screenshots and for random clicking. All of
// its people and records are invented.
import server/scenarios { TestClient }
import ../share/parts { Part }
import ./claims
import ./records { SessionDate, SessionDetails }
import ./studio { answering, musician, Studio }

pub data Week { studio: Studio, witness: TestClient, claimant: TestClient }

pub fn busy_week() -> Week {
  bus = Studio(last_bus, songs: "Last Bus to Papine\nHold Your Corner\nPapine Version")
  rain = Studio(rain_a_fall)
  (winston, gladys) = (musician("Winston Blakely"), musician("Gladys Reid"))
  (cedric, delroy, errol) =
    (musician("Cedric Palmer"), musician("Delroy Grant"), musician("Errol Chin"))
  _ = musician("Lloyd Samuels")
  bus.credit("Winston “Sticks” Blakely", :drums)
  bus.credit("Gladys Reid", :piano, songs: [1, 2])
  bus.credit("Cedric Palmer", :trombone, on_word_of: ["Delroy Grant"], songs: [3])
  bus.credit("Lloyd “Tick” Samuels", :rhythm_guitar)
  bus.credit("Hortense Miller", :lead_vocals, songs: [1, 2])
  rain.credit("Winston “Sticks” Blakely", :drums)
  rain.credit("Delroy Grant", :bass)
  bus.match_name("Winston “Sticks” Blakely", "winston")
  bus.match_name("Gladys Reid", "gladys")
  bus.match_name("Cedric Palmer", "cedric")
  bus.match_name("Delroy Grant", "delroy")

  story = "The regular man never turned up, so Mrs. Lyn sent a boy to fetch me. I played the red Fender with the taped pickup."
  delroys =
    delroy.send(Server.claims.make(bus.session_id, Part(:bass), story, bus.song_ids([1, 2, 3])))
  errols = errol.send(
    Server.claims.make(
      bus.session_id,
      Part(:bass),
      "I came in that night to play the bass over.",
      bus.song_ids([2]),
    )
  )
  _ = gladys.send(
    Server.claims.make(
      bus.session_id,
      Part(:organ),
      "I put the organ on after the singers went home.",
    )
  )
  _ = errol.send(
    Server.claims.make(rain.session_id, Part(:percussion), "Grater and a spoon, on both sides.")
  )
  boots = "Delroy stood right by my hi-hat. He came in his work boots."
  for (witness, answer) in [
    (copy winston, answering(delroys, :confirm, boots, bus.song_ids([1, 3]))),
    (
      copy gladys,
      answering(delroys, :confirm, "I gave him the changes myself.", bus.song_ids([1, 2])),
    ),
    (cedric, answering(delroys, :confirm, "Yes man, that was Delroy.", bus.song_ids([3]))),
    (gladys, answering(errols, :dispute, "Errol played on the 1971 cut, not this one.")),
  ] {
    _ = witness.send(answer)
  }

  Week { studio: bus, witness: winston, claimant: delroy }
}

const last_bus = SessionDetails {
  title: "Last Bus to Papine",
  artist: "Hortense Miller and the Comets",
  date: SessionDate { year: 1968, month: 3, day: 14 },
  producer: "Mrs. I. Lyn",
  reference: "Reel 214, shelf C",
  notes: "Two-track. The session book has a line for the bass, but it was left blank.",
}

const rain_a_fall = SessionDetails {
  title: "Rain on Orange Street",
  artist: "The Melody Brothers",
  date: SessionDate { year: 1971, month: 10 },
  producer: "Basil Thorne",
}
