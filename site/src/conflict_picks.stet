// Saving the companies that a lawyer picks, and asking first if one would cost them a hearing.
import widgets/combobox { Option }
import widgets/dialog
import ../../src/conflicts
import ../../src/directory { ListedGroup }

data Pick { company: Option, has_agreed: Bool = false }

// Each pick ends in one of three ways: it's saved, the lawyer says no, or it goes to `on.unsaved`.
// `in_hand` has the groups in their coming hearings.
pub helper pick_queue(in_hand: [ListedGroup], on.unsaved: Option) {
  pub live is_empty = not add.running and not save.running

  // An action keeps the parameters that it began with, however long it waits. A var is current.
  var must_ask_about = company_ids(in_hand)

  task follow_hearings {
    restart on in_hand

    @must_ask_about = company_ids(in_hand)
  }

  // The question doesn't wait for earlier saves, or it could come while the lawyer is typing.
  pub action add(company: Option) {
    overlap if running

    if await cleared(Pick { company }) is some(pick) { save(pick) }
  }

  action save(pick: Pick) {
    queue if running

    await next_draw()  // The save before this one may have brought a new hearing.
    if await cleared(pick) is none { return }
    await Server.conflicts.add(pick.company.value) catch e {
      on.unsaved(pick.company)
      fail e
    }
  }

  // Returns the pick if it may be saved now. A lawyer who has agreed isn't asked again.
  fn cleared(pick: Pick) -> Pick? {
    if pick.has_agreed or not @must_ask_about.has(pick.company.value) { return pick }
    has_agreed = await dialog.confirm(
      "You're hired for a hearing that involves {pick.company.label} or its group.",
      detail: "Listing it takes you off that hearing. The firm is only told that you stepped down.",
      accept: "List it and step down",
      is_destructive: true,
    )

    if has_agreed { Pick { ..pick, has_agreed } } else { none }
  }
}

fn company_ids(groups: [ListedGroup]) -> List<Text> {
  groups.flat_map(group => group.companies.map(company => company.id))
}
