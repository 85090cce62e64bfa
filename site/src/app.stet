// A queue for deciding whether a supplier's hotel room can be sold as one of the catalog's.
import icons { Icon }
import widgets/dialog
import widgets/tabs
import widgets/toasts
import widgets/tooltips
import ./catalog/catalog { Catalog }
import ./catalog/editing
import ./catalog/room_dialog { RoomDialog }
import ./intake/offers_dialog { OffersDialog }
import ./keys
import ./menu { Tools }
import ./output/letters { Letters }
import ./output/mappings { Mappings }
import ./queue/cursor
import ./queue/queue { Queue }
import ./rules/desk
import ./rules/intake
import ./rules/reading/qualifiers
import ./rules/sample
import ./screens { Screen }
import ./state
import ./suppliers/rename_dialog { RenameDialog }
import ./teach/abbreviations { Abbreviations }
import ./teach/lesson_dialog { LessonDialog }
import ./teach/teaching

// A sheet that has columns left out is only added once the agent has said yes to those columns.
claim before intake.receive(_, parsed) {
  parsed.left_out.is_empty() or offers_dialog.agrees_to_leave_out(parsed.left_out) returned true
}

// Nor is one with a code that may be a remark, until they've said yes to that.
claim before intake.receive(_, parsed) {
  parsed.odd_code is not some(code) or offers_dialog.agrees_to_codes(code) returned true
}

// A supplier's words have no other way on to the desk.
claim never uses intake.receive except [offers_dialog.add_offers]
claim never uses desk.Desk.add_offer except [intake.receive, sample.sample_desk]
claim never uses desk.Desk.reword_offer except [intake.receive]

// A verdict comes from the agent's own buttons and keys, unless it's part of the sample.
claim never uses desk.Desk.mark except [cursor.mark, sample.sample_desk]

// A room is only added once its name has been checked.
claim never uses desk.Desk.add_room except [desk.Desk.save_room, sample.sample_desk]

// A supplier is only renamed from its dialog.
claim never uses desk.Desk.rename_supplier except [rename_dialog.save]

// A word such as NO is never taught by itself, which would leave NO SEA VIEW a sea view. The
// dialog's preview teaches a copy of the desk, and saves nothing.
claim before teaching.teach(_, phrase, _) { not qualifiers.cant_be_taught_alone(phrase) }

claim never uses desk.Desk.teach except [
  teaching.teach,
  lesson_dialog.effects_of,
  sample.sample_desk,
]

view Page() {
  <div class="app" on.keydown={keys.press(event)}>
    <header class="masthead">
      <h1><Icon name={icons.key_round}/>"Is It the Same Room?"</h1>
      <tabs.Tabs
        id="screens"
        aria-label="Screens"
        items={Screen.all}
        selected={screens.current}
        on.select={screens.open(value)}
      >
        view label(screen) { <ScreenLabel screen={screen}/> }
      </tabs.Tabs>
      <Tools/>
    </header>
    <main key={screens.current}>
      if state.is_unreadable {
        <p class="alert danger" role="alert">
          "Your saved work couldn't be read, so this is the sample."
        </p>
      }
      <tabs.Panel id="screens">
        match screens.current {
          :queue => <Queue/>
          :mappings => <Mappings/>
          :questions => <Letters/>
          :abbreviations => <Abbreviations/>
          :catalog => <Catalog/>
        }
      </tabs.Panel>
    </main>
    if teaching.subject is some(subject) { <LessonDialog subject={subject}/> }
    if editing.draft is some(draft) { <RoomDialog start={draft}/> }
    if offers_dialog.is_open { <OffersDialog/> }
    if rename_dialog.is_open { <RenameDialog/> }
    if keys.shows_help { <keys.Help/> }
    <dialog.ConfirmDialog/>
    <toasts.ToastList/>
    <tooltips.Tooltips/>
  </div>
}

view ScreenLabel(screen: Screen) {
  count = match screen {
    :queue => cursor.waiting.size
    :questions => letters.letters.sum(letter => letter.question_count())
    else => 0
  }

  <span class="name">{screen.label}</span>
  if count > 0 { <span class="count">{count}</span> }
}
