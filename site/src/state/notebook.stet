// The garden as it's saved in this browser, with its history. Every change comes through here.
import locale
import storage
import extra/undo { History }
import widgets/dialog
import widgets/toasts
import ../rules/catalog { CropRefusal, most_own_crops }
import ../rules/edits { Edit, edited }
import ../rules/example { example_garden }
import ../rules/garden { Garden, Refusal, longest_bed }
import ../rules/names { longest_name }
import ../rules/patch { Patch }
import ../rules/season { FrostsCrossed }
import ./today
import ./unread

var history = History<Garden>.new(max_steps: 200)

// Undo mustn't erase what another tab has done.
live store = storage.slot("garden", example_garden(today.year), on.outside_change: @history.clear())

pub live saved = @store.value
pub live crops = @saved.catalog.crops
pub live is_unreadable = @store.is_unreadable
pub live can_undo = @history.can_undo()
pub live can_redo = @history.can_redo()

// Returns false if the change is refused, and tells the gardener why.
pub fn apply(change: Edit) -> ignorable Bool {
  if not is_up_to_date() { return false }
  next = attempt(change) catch refused {
    toasts.show(refused.reason, kind: :warning)
    return false
  }

  if next != @saved {
    @history.record(@saved)
    save(next)
  }

  true
}

// Why a change would be refused, for a form to show beside its fields.
pub fn objection_to(change: Edit) -> Text? {
  _ = attempt(change) catch refused { return refused.reason }
  none
}

data Refused { reason: Text }

fn attempt(change: Edit) -> Garden {
  edited(@saved, change) catch refusal {
    fail Refused {
      reason: match refusal {
        Refusal(it) => refusal_text(it)
        CropRefusal(it) => crop_refusal_text(it)
        FrostsCrossed(_) => "The spring frost has to come before the autumn one."
      },
    }
  }
}

pub fn undo() {
  var garden = copy @saved
  if is_up_to_date() and @history.undo(edit garden) { save(garden) }
}

pub fn redo() {
  var garden = copy @saved
  if is_up_to_date() and @history.redo(edit garden) { save(garden) }
}

fn save(garden: Garden) {
  if @is_unreadable { unread.set_aside() }
  @store.set(garden)
}

// Asks before work is thrown away. A yes only counts for the garden that was asked about.
pub fn confirm_loss(question: Str, detail: Str, accept: Str) -> Bool {
  asked_about = copy @saved
  is_sure = await dialog.confirm(question, detail: detail, accept: accept, is_destructive: true)
  is_sure and is_still(asked_about)
}

// A tab that was asleep may have missed another's changes, and mustn't save over them.
fn is_up_to_date() -> Bool { is_still(copy @saved) }

fn is_still(known: Garden) -> Bool {
  @store.read_again()
  if known == @saved { return true }
  toasts.show("The garden was changed in another tab. Please try that again.", kind: :warning)
  false
}

fn refusal_text(refusal: Refusal) -> Text {
  match refusal {
    :outside_beds => "A patch has to fit inside one bed."
    :off_the_land => "That's past the edge of the garden."
    :too_long => "A bed can be up to {longest_bed / 100} m long."
    :overlaps(bed) => "That would overlap “{bed.name}”."
    :strands(patch) =>
      "That would leave {patch.planted.year}’s {patch.crop.name()} outside the bed."
    :unknown_crop => "That crop has been changed or removed."
    :in_use(patches) => in_use_text(patches)
  }
}

pub fn crop_refusal_text(refusal: CropRefusal) -> Text {
  match refusal {
    :bad_name => "Enter a name of 1 to {longest_name} characters."
    :name_taken(other) => "There's already a crop called “{other.label}”."
    :too_many => "You can add up to {most_own_crops} crops. To add another, remove one first."
    :fixed => "Only the figures of the usual crops can be changed."
  }
}

fn in_use_text(patches: [Patch]) -> Text {
  years = Set.of(patches.map(patch => patch.planted.year).sorted()).map(year => "{year}")
  count = patches.size.with_noun("patch has", "patches have")
  "This crop can't be removed while it's planted. {count} it, in {locale.list(years)}."
}
