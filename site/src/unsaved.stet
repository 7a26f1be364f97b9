// Asking before a long text is thrown away. `form_id` is the id of the form that it's typed in.
import form_state
import router
import widgets/dialog { Dialog }

pub view AskBeforeLeaving(form_id: Str) {
  task ask {
    run while form_state.is_dirty(form_id)

    await router.ask_before_leaving("Leave without saving?")
  }
}

// Escape, or a click outside, may be a slip. The form's own Cancel isn't, so that doesn't ask.
pub view LongFormDialog(label: Str, form_id: Str, on.close, children: view()) {
  action close() {
    skip if running

    if not form_state.is_dirty(form_id)
        or await dialog.confirm(
          "Discard what you've typed?",
          accept: "Discard",
          decline: "Keep editing",
          is_destructive: true,
        ) {
      await on.close()
    }
  }

  <Dialog aria-label={label} on.close={close()}>children()</Dialog>
  <AskBeforeLeaving form_id={form_id}/>
}
