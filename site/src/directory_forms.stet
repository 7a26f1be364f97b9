// The dialogs in which the firm keeps the directory.
import editing { Draft }
import widgets/dialog { Dialog }
import ../../src/directory { CompanyDetails, ListedCompany, ListedGroup }
import ./fields { Field, FormButtons }
import ./unsaved { LongFormDialog }

pub view NewGroupDialog(on.close) {
  <LongFormDialog label="New group" form_id="new-group" on.close={on.close()}>
    <h2>"New group"</h2>
    <form
      id="new-group"
      on.submit={
        await Server.directory.add_group(form)
        on.close()
      }
    >
      <Field label="Group's name" name="name" required autocomplete="off" autofocus/>
      <CompaniesField/>
      <FormButtons label="Add group" on.cancel={on.close()}/>
    </form>
  </LongFormDialog>
}

pub view AddCompaniesDialog(group: ListedGroup, on.close) {
  <LongFormDialog label="Add companies" form_id="add-companies" on.close={on.close()}>
    <h2>"Add to {group.name}"</h2>
    <form
      id="add-companies"
      on.submit={
        await Server.directory.add_companies(group.id, form)
        on.close()
      }
    >
      <CompaniesField/>
      <FormButtons label="Add" on.cancel={on.close()}/>
    </form>
  </LongFormDialog>
}

pub view RenameGroupDialog(group: ListedGroup, on.close) {
  var draft = Draft.of(group.name)

  <Dialog aria-label="Rename the group" on.close={on.close()}>
    <h2>"Rename the group"</h2>
    <form
      edits={edit @draft}
      key={group.id}
      on.submit={
        await Server.directory.rename_group(group.id, form)
        on.close()
      }
    >
      <Field label="Group's name" value={edit @draft} required autofocus/>
      <FormButtons label="Save" on.cancel={on.close()}/>
    </form>
  </Dialog>
}

pub view CompanyDialog(company: ListedCompany, group_id: Str, groups: [ListedGroup], on.close) {
  var draft = Draft.of(CompanyDetails { name: company.name, group_id })

  <Dialog aria-label="Edit the company" on.close={on.close()}>
    <h2>"Edit the company"</h2>
    <form
      edits={edit @draft}
      key={company.id}
      on.submit={
        await Server.directory.update_company(company.id, form)
        on.close()
      }
    >
      <Field label="Company's name" value={edit @draft.name} required autofocus/>
      <label>
        "Group"
        <select value={edit @draft.group_id}>
          for group in groups { <option value={group.id}>{group.name}</option> }
        </select>
      </label>
      if @draft.group_id.text() != group_id {
        <p class="alert warning">
          "Conflicts follow the new group at once. A lawyer whom that rules out loses their quotes and coming hearings for it. Every lawyer is shown the move, even if it's undone."
        </p>
      }
      <FormButtons label="Save" on.cancel={on.close()}/>
    </form>
  </Dialog>
}

view CompaniesField() {
  <div>
    <label>"Companies, one on each line" <textarea name="companies" required></textarea></label>
  </div>
}
