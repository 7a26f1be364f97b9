// The directory of corporate groups.
import icons { Icon }
import text_search
import ../../src/account
import ../../src/directory { ListedGroup }
import ./directory_forms { NewGroupDialog }
import ./layout { Shell }

view DirectoryScreen(edit search: Text = "") at "/directory" in Shell {
  live me = await Server.account.me()
  live groups = await Server.directory.list()
  live found = @groups.filter(group => is_match(group, @search))
  live may_edit = @me.role is not :lawyer
  var is_adding = false

  <title>"Directory"</title>
  <header>
    <hgroup>
      <h1>"Directory"</h1>
      <p>"A conflict with one company blocks every company in its group."</p>
    </hgroup>
    if @may_edit {
      <button class="primary" on.click={@is_adding = true}>
        <Icon name={icons.plus}/>"New group"
      </button>
    }
  </header>
  <input
    type="search"
    aria-label="Search"
    placeholder="Find a company or a group"
    value={edit @search}
  />
  if @groups.is_empty() {
    <p class="empty">"The firm hasn't listed any companies yet."</p>
  } else if @found.is_empty() {
    <p class="empty">"No company or group has that name."</p>
  }
  <div class="cards">
    for group in @found { <GroupCard group={group}/> }
  </div>
  if @is_adding { <NewGroupDialog on.close={@is_adding = false}/> }
}

fn is_match(group: ListedGroup, search: Str) -> Bool {
  text_search.contains(group.name, search)
    or group.companies.any(company => text_search.contains(company.name, search))
}

view GroupCard(group: ListedGroup) {
  <article class="card group">
    <header><h2>{group.name}</h2></header>
    <ul>
      for company in group.companies { <li><span>{company.name}</span></li> }
    </ul>
  </article>
}
