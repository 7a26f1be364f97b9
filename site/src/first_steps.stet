// What a new lawyer does before they're shown the board.
import ../../src/conflicts { OwnConflicts }
import ../../src/directory
import ./conflicts_screen { ConflictEditor }
import ./profile_form { ProfileForm }

pub view DetailsStep() {
  <hgroup>
    <h1>"Tell the firm who you are"</h1>
    <p>"Step 1 of 2. The firm sees your OAB registration now, and the rest when you quote."</p>
  </hgroup>
  <ProfileForm saved={none}/>
}

pub view ConflictsStep(mine: OwnConflicts) {
  live groups = Server.directory.list()

  <hgroup>
    <h1>"Which companies can't you act for?"</h1>
    <p>
      "Step 2 of 2. Hearings that involve their groups are left off your board. The firm is never shown this list."
    </p>
  </hgroup>
  if @groups is some(loaded) { <ConflictEditor mine={mine} groups={loaded}/> }
}
