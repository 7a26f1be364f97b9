// The directory of corporate groups.
import icons { Icon }
import widgets/menus { Menu, MenuItem }
import ../../src/account
import ../../src/directory { ListedGroup }
import ./companies { name_has }
import ./directory_forms { AddCompaniesDialog, CompanyDialog, NewGroupDialog, RenameGroupDialog }
import ./layout { Shell }

view DirectoryScreen(edit search: Text = "") at "/directory" in Shell {
  live me = await Server.account.me()
  live groups = await Server.directory.list()
  live found = @groups.filter(group => is_match(group, @search))
  live may_edit = @me.role is not :lawyer
  var is_adding = false

  <title>"Directory"</title>
  <header>
    <hgroup>
      <h1>"Directory"</h1>
      <p>"A conflict with one company blocks every company in its group."</p>
    </hgroup>
    if @may_edit {
      <button class="primary" on.click={@is_adding = true}>
        <Icon name={icons.plus}/>"New group"
      </button>
    }
  </header>
  <input
    class="directory-search"
    type="search"
    aria-label="Search"
    placeholder="Find a company or a group"
    value={edit @search}
  />
  if @groups.is_empty() {
    <p class="empty">"The firm hasn't listed any companies yet."</p>
  } else if @found.is_empty() {
    <p class="empty">"No company or group has that name."</p>
  }
  <div class="cards">
    for group in @found {
      <GroupCard group={group} groups={@groups} may_edit={@may_edit}/>
    }
  </div>
  if @is_adding { <NewGroupDialog on.close={@is_adding = false}/> }
}

fn is_match(group: ListedGroup, search: Str) -> Bool {
  name_has(group.name, search) or group.companies.any(company => name_has(company.name, search))
}

type Task = add_companies | rename | edit_company(id: Text)

view GroupCard(group: ListedGroup, groups: [ListedGroup], may_edit: Bool) {
  var open: Task? = none

  <article class="card group">
    <header>
      <h2>{group.name}</h2>
      if may_edit { <GroupMenu group={group} on.choose={@open = value}/> }
    </header>
    if group.companies.is_empty() { <p class="muted">"No companies"</p> }
    <ul>
      for company in group.companies {
        <li>
          <span>{company.name}</span>
          if may_edit {
            <button
              class="ghost icon small"
              aria-label="Edit {company.name}"
              on.click={@open = :edit_company(company.id)}
            >
              <Icon name={icons.pencil}/>
            </button>
          }
          if @open == :edit_company(company.id) {
            <CompanyDialog
              company={company}
              group_id={group.id}
              groups={groups}
              on.close={@open = none}
            />
          }
        </li>
      }
    </ul>
    if @open == :add_companies {
      <AddCompaniesDialog group={group} on.close={@open = none}/>
    }
    if @open == :rename {
      <RenameGroupDialog group={group} on.close={@open = none}/>
    }
  </article>
}

view GroupMenu(group: ListedGroup, on.choose: Task) {
  <Menu class="ghost icon small" aria-label="Change {group.name}">
    view label() { <Icon name={icons.ellipsis}/> }
    <MenuItem on.click={on.choose(:add_companies)}>"Add companies"</MenuItem>
    <MenuItem on.click={on.choose(:rename)}>"Rename"</MenuItem>
    if group.companies.is_empty() {
      <MenuItem on.click={Server.directory.remove_group(group.id)}>"Remove"</MenuItem>
    }
  </Menu>
}
