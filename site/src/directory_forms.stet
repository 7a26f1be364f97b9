// The dialogs in which the firm keeps the directory.
import widgets/dialog { Dialog }
import ../../src/directory
import ./layout { Field, FormButtons }

pub view NewGroupDialog(on.close) {
  <Dialog aria-label="New group" on.close={on.close()}>
    <h2>"New group"</h2>
    <form
      on.submit={
        await Server.directory.add_group(form)
        on.close()
      }
    >
      <Field label="Group's name" name="name" required autocomplete="off" autofocus/>
      <CompaniesField/>
      <FormButtons label="Add group" on.cancel={on.close()}/>
    </form>
  </Dialog>
}

view CompaniesField() {
  <div>
    <label>"Companies, one on each line" <textarea name="companies" required></textarea></label>
  </div>
}
