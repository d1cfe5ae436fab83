// The field "On the word of", in each form that has it. Every scene has one session, on which
// Winston is credited from the session book, and Gladys is about to be credited on piano.
import test_server { every_time }
import test_tabs { BrowserTab, css }
import server/scenarios { TestClient, wait }
import ./credits
import ./main { play }
import ./records { Name }
import ./review
import ./studio { confirm, musician, open_studio, Studio }
import ../share/parts { Part }

with scenarios, test_tabs

const field = "On the word of"

table Form   | button: Str {
  adding     | "Save credit"
  correcting | "Save credit"
  accepting  | "Add the credit"
}

data Scene { form: Form, studio: Studio, tab: BrowserTab, winston: TestClient, gladys: TestClient }

// Opens the form, and fills in all but that field. `known` are credited on another session.
fn Scene.new(form: Form, known: List<Text> = []) -> Scene {
  (studio, rain, gladys) = (open_studio(), open_studio("Rain"), musician("Gladys Reid"))
  winston = studio.player("winston", :drums)
  for name in known { rain.credit(name, :percussion) }
  if form is :correcting { studio.credit("Gladys Reid", :piano) }
  if form is :accepting { _ = studio.claim_by(gladys, :piano) }

  address = if form is :accepting { studio.review_address(:piano) } else { studio.address() }
  tab = studio.archivist.open_tab(address)
  match form {
    :adding => {
      tab.click("Add a known credit")
      tab.type("Musician", "Gladys Reid")
      tab.type("Instrument", "Piano")
    }
    :correcting => start_correcting(tab)
    :accepting => {
      tab.click("Accept Gladys Reid's claim")
      tab.type("What other evidence do you have?", "They telephoned")
    }
  }

  Scene { form, studio, tab, winston, gladys }
}

// Asking about the layout moves a test to Chromium.
fn Scene.in_chromium(form: Form, known: List<Text> = []) -> Scene {
  scene = Scene(form, known: known)
  expect not scene.tab.overflows_horizontally(css("html"))
  scene
}

fn start_correcting(tab: BrowserTab) {
  tab.click("Change Gladys Reid, Piano")
  tab.click("Correct this credit")
}

fn Scene.enter(self, name: Str) {
  @tab.type(field, name)
  @tab.press("enter")
}

// Clicks the form's button once, and returns the names that Gladys's credit then rests on.
fn Scene.save(self) -> List<Name> {
  @tab.click(@form.button)
  expect @tab.texts(css(".form-error, .field-error")).is_empty()
  expect not @tab.is_visible(@form.button)
  @saved()
}

fn Scene.saved(self) -> List<Name> {
  Studio { archivist, session_id } = @studio
  if @form is :accepting {
    cases = archivist.send(Server.review.of_part(session_id, Part(:piano))).cases
    return cases[0].ruling?.on_word_of else panic("her claim is still open")
  }

  hers =
    archivist.send(Server.credits.on_session(session_id)).first_where(it => it.name != "winston")
  hers?.known?.entry.on_word_of else panic("she isn't credited")
}

// How many confirmations count, and whether the claim is ready, once Winston and Gladys confirm it.
fn Scene.weigh(self, claim_id: Str) -> (Int, Bool) {
  confirm(@winston, claim_id)
  confirm(@gladys, claim_id)
  tally = @studio.tally(claim_id)
  (tally.confirmations, tally.is_ready)
}

// ## Enter, and the suggestions

test "Enter enters Roy Smith, and not the suggestion Leroy Smith" {
  play(() => {
    (roy, leroy) = (musician("Roy Smith"), musician("Leroy Smith"))
    scene = Scene.in_chromium(:adding, known: ["Roy Smith", "Leroy Smith"])
    scene.enter("Roy Smith")
    expect scene.save() == ["Roy Smith"]
    expect scene.tab.is_visible("Session book, on the word of Roy Smith")

    for (name, account) in [
      ("Roy Smith", "roy"), ("Leroy Smith", "leroy"), ("Gladys Reid", "gladys"),
    ] {
      scene.studio.match_name(name, account)
    }

    expect scene.weigh(scene.studio.claim_by(roy, :bass)) == (1, false)
    expect scene.weigh(scene.studio.claim_by(leroy, :organ)) == (2, true)
  })
}

test "a suggestion is taken by the arrow keys, and a name that's entered twice is saved once" {
  play(() => {
    scene = Scene.in_chromium(:adding, known: ["Roy Smith", "Leroy Smith"])
    tab = scene.tab
    tab.type(field, "Smith")
    tab.press("down")
    expect tab.texts(css("[role=option][aria-selected=true]")) == ["Leroy Smith"]
    tab.press("enter")
    for _ in 0..2 { scene.enter("Roy Smith") }
    expect scene.save() == ["Leroy Smith", "Roy Smith"]

    start_correcting(tab)
    tab.type("Known from", "Someone's word")
    expect scene.save() == ["Leroy Smith", "Roy Smith"]
    expect tab.is_visible("On the word of Leroy Smith and Roy Smith")
  })
}

test "Enter enters a name that's new to the archive, though it begins one that isn't" {
  play(() => {
    scene = Scene.in_chromium(:accepting, known: ["Delroy Grant Jr."])
    scene.enter("Delroy Grant")
    expect scene.save() == ["Delroy Grant"]
    expect scene.tab.texts(css(".decision .written")).last() == "On the word of: Delroy Grant"
  })
}

// ## Commas

fn Scene.put(self, text: Str, is_pasted: Bool) {
  if is_pasted { @tab.paste(field, text) } else { @tab.type(field, text) }
}

test "a name with a comma is one name, and its owner's word doesn't count for him" {
  set_time_limit(3m)
  form = each(Form.adding, :accepting)
  name: Str = each("“Grant, Delroy”", "Grant, Delroy", `"Grant, Delroy"`)
  is_pasted = each(false, true)
  play(() => {
    scene = Scene.in_chromium(form)
    scene.put(name, is_pasted)
    scene.tab.press("enter")
    expect scene.save() == [name]
    if form is :adding { scene.studio.match_name("Gladys Reid", "gladys") }
    expect scene.weigh(scene.studio.claim_by(musician("Delroy Grant"), :bass)) == (1, false)
  })
}

test "a name that has a comma or a nickname can be typed as one voucher" {
  play(() => {
    scene = Scene(:adding)
    names: List<Name> = [`"Grant, Delroy"`, "Errol “Bassie” Chin", `Lloyd "Tick" Samuels`]
    for name in names { scene.enter(name) }
    expect scene.save() == names
  })
}

test "a look at another window doesn't end a name" {
  play(() => {
    scene = Scene.in_chromium(:adding)
    scene.tab.type(field, "Delroy")
    scene.tab.fire_event(field, "blur")
    scene.tab.paste(field, " Grant")
    scene.tab.press("enter")
    expect scene.save() == ["Delroy Grant"]
  })
}

// ## Saving without Enter

fn Scene.lose_suggestions(self) {
  @tab.set_network(:lost_request(every_time), only: "/musicians/suggest")
}

test "the first click saves a name that wasn't entered, however slow the suggestions are" {
  set_time_limit(3m)
  (form, pause, is_slow) = (each(Form.all), each(0s, 2s), each(false, true))
  play(() => {
    scene = Scene.in_chromium(form, known: ["Delroy Grant Jr."])
    if is_slow { scene.lose_suggestions() }
    scene.tab.type(field, "Delroy Grant")
    wait(pause)
    expect scene.save() == ["Delroy Grant"]
  })
}

// A click on a button that's covered or has moved fails too. She would have picked a suggestion
// that she didn't mean, or nothing.
test "no field's suggestions get in the way of saving, on a desk or a phone" {
  set_time_limit(5m)
  (form, last_field) =
    each((Form.adding, "Musician"), (Form.adding, field), (Form.accepting, field))
  (width, is_slow) = (each(1280, 390), each(false, true))
  play(() => {
    scene = Scene(form, known: List.filled_by(8, at => "Gladys Reid's Band, number {at}"))
    scene.tab.resize(width, 800)
    scene.enter("Winston “Sticks” Blakely, who kept the session book for Mrs. Lyn")
    expect not scene.tab.overflows_horizontally(css(".vouchers"))
    if is_slow { scene.lose_suggestions() }
    scene.tab.type(last_field, "Gladys Reid's Band")
    expect scene.tab.count(css("[role=option]")) == if is_slow { 0 } else { 8 }
    button = scene.tab.bounding_box(form.button)
    if not is_slow {
      expect not scene.tab.bounding_box(css("[role=listbox]")).overlaps(button)
    }

    expect scene.save().size == if last_field == field { 2 } else { 1 }
  })
}

test "no name is saved from a field that holds only spaces" {
  form = each(Form.all)
  play(() => {
    scene = Scene.in_chromium(form)
    scene.tab.type(field, "  \u{2003} ")
    expect scene.save().is_empty()
  })
}

// ## Mending a name

test "a click on a name, or Backspace, puts it back in the field" {
  form = each(Form.all)
  play(() => {
    scene = Scene(form)
    for name in ["Delory Grant", "Old Joe", "Errol Chinn"] { scene.enter(name) }
    for key in ["backspace", "backspace", "enter"] { scene.tab.press(key) }
    scene.tab.click("Correct: Delory Grant")
    expect scene.tab.value(field) == "Delory Grant"
    scene.enter("Delroy Grant")
    expect scene.save() == ["Old Joe", "Errol Chin", "Delroy Grant"]
  })
}

test "a name that's too long stops the form, and isn't cut or left out" {
  form = each(Form.all)
  play(() => {
    (scene, longest) = (Scene(form), "é".repeat(100))
    scene.put("{longest}e", true)
    scene.tab.press("enter")
    scene.tab.click(form.button)
    expect scene.tab.has_text(css(".form-error, .field-error"), "a name of up to 100 characters.")
    scene.tab.focus(field)
    for key in ["backspace", "backspace", "enter"] { scene.tab.press(key) }
    expect scene.save() == [longest]
  })
}

// ## Whatever she does in the field

// Each of these is part of another, or has another in it.
table Person | spelling: Str      | is_known: Bool {
  roy        | "Roy Smith"        | true
  leroy      | "Leroy Smith"      | true
  junior     | "Delroy Grant Jr." | true
  delroy     | "Delroy Grant"     | false
  smith      | "smith"            | false
}

type Move = enter | tab_away | type_over_a_suggestion | click | arrow_to | remove
type Steps = List<(Move, Person)> where it.size <= 6

// `meant` has the names that she has given so far.
fn Scene.make(self, move: Move, name: Str, is_known: Bool, edit meant: List<Text>) {
  tab = @tab
  match move {
    :enter => @enter(name)
    :tab_away => {
      tab.type(field, name)
      tab.press("tab")
    }
    :type_over_a_suggestion => {
      tab.type(field, "roy")
      tab.press("down")
      @enter(name)
    }
    :click | :arrow_to if not is_known or meant.has(name) => return
    :click => {
      tab.type(field, "roy")
      tab.click(css("[role=option]", text: name))
    }
    :arrow_to => {
      tab.type(field, "roy")
      for _ in 0..3 {
        if tab.count(css("[aria-selected=true]", text: name)) == 0 { tab.press("down") }
      }

      tab.press("enter")
    }
    :remove => {
      if meant.has(name) { tab.click("Remove: {name}") }
      return meant.retain(it => it != name)
    }
  }

  if not meant.has(name) { meant.push(name) }
}

test "a credit rests on exactly the names that were typed or picked" (
  form: Form,
  steps: Steps,
  left_in_field: Person?,
) {
  set_time_limit(3m)
  play(() => {
    scene = Scene(form, known: Person.all.filter(it => it.is_known).map(it => Text(it.spelling)))
    var meant = List<Text>()
    for (move, person) in steps {
      scene.make(move, person.spelling, person.is_known, edit meant)
    }

    if left_in_field is some(person) {
      scene.tab.type(field, person.spelling)
      if not meant.has(person.spelling) { meant.push(person.spelling) }
    }

    expect scene.save() == meant
  })
}

// Any mark of the keyboard's, or a phone's curly quote.
type Mark = Char where it is ' '..='~' | '“' | '”'
type Marks = List<Mark> where it.size <= 3

test "nothing that's typed or pasted within a name ends it or changes it" (
  form: Form,
  between: Marks,
  is_pasted: Bool,
) {
  set_time_limit(3m)
  play(() => {
    scene = Scene(form)
    marks = between.map(mark => "{mark}").join("")
    names: List<Name> = ["Grant{marks}Delroy", "Chin, Errol;{marks} and Son", "“{marks}Tick”"]
    for name in names {
      scene.put(name, is_pasted)
      scene.tab.press("enter")
    }

    expect scene.save() == names
  })
}
