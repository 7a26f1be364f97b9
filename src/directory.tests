import test_tabs { css }
import server/scenarios { TestClient, anonymous }
import ./helpers/accounts { joined, signed_in }
import ./helpers/pickers { Gap }
import ./helpers/world { company_id, id_of_group, open_firm }
import ./main { play }

with scenarios

test "the firm adds groups, and a lawyer finds one by a company's name" with test_tabs {
  play(() => {
    office = signed_in("admin").open_tab("/directory")
    expect office.is_visible("The firm hasn't listed any companies yet.")
    for (name, companies) in [
      ("Grupo Voa", "Voa Milhas\n\n Voa Aérea "),
      ("Águia", "Banco Águia"),
    ] {
      office.click("New group")
      office.type("Group's name", name)
      office.type("Companies, one on each line", companies)
      office.click("Add group")
    }

    tab = joined("ana").open_tab("/directory")
    expect tab.texts(css(".group h2")) == ["Águia", "Grupo Voa"]
    tab.type("Search", "aerea")
    expect tab.texts(css(".group li")) == ["Voa Aérea", "Voa Milhas"]
    expect not tab.is_visible("New group")
  })
}

test "a name is listed once, however it's spelled, and a refusal adds nothing" {
  play(() => {
    firm = signed_in("admin")
    firm.send(Server.directory.add_group("Águia", "Banco Águia"))
    expect firm.send(Server.directory.add_group("aguia ", "Outra")) fails e
      and e.message == "The directory already has a group with that name."
    expect firm.send(Server.directory.add_group("Nova", "Outra\nBANCO  AGUIA")) fails e
      and e.message == "Banco Águia is already listed, under Águia."
    expect firm.send(Server.directory.add_group("Nova", " \n")) fails e
      and e.message == "Enter at least one company."
    expect firm.send(Server.directory.list()).size == 1
  })
}

test "a company can't be listed again by adding a space to its name, or an invisible one" {
  play(() => {
    firm = signed_in("admin")
    firm.send(Server.directory.add_group("Seguros", "SulAmérica"))
    again = each("Sul América", "SulAmérica\u{200b}")
    expect firm.send(Server.directory.add_group("Saúde", again)) fails e
      and e.message == "SulAmérica is already listed, under Seguros."
  })
}

test "a company can't be listed again with other punctuation, but can have its own changed" {
  play(() => {
    firm = open_firm()
    groups = firm.send(Server.directory.list())
    for group in groups {
      for again in ["Banco Águia SA", "Banco Águia S/A"] {
        expect firm.send(Server.directory.add_companies(group.id, again)) fails e
          and e.message == "Banco Águia S.A. is already listed, under Grupo Águia."
      }
    }

    (aguia, voa) = (id_of_group(firm, "Grupo Águia"), id_of_group(firm, "Grupo Voa"))
    expect rename(firm, voa, "Voa Aérea", "Lojas-Sol") fails e
      and e.message == "Lojas Sol is already listed, under Grupo Sol."
    rename(firm, aguia, "Banco Águia S.A.", "Banco Águia S/A")
    firm.send(Server.directory.add_companies(aguia, "Banco Águia 2 S.A."))
    expect firm.send(Server.directory.list())[0].companies.map(it => Text(it.name))
      == ["Banco Águia 2 S.A.", "Banco Águia S/A", "Cartão Águia"]
  })
}

test "a pair that was saved when punctuation counted stays, and each is told of the other" {
  var db = State {}
  for (id, name) in [("1", BusinessName("Águia S.A.")), ("2", BusinessName("Águia SA"))] {
    db.groups.put(id, Group { name })
    db.companies.put(id, Company { name, group_id: id, added_at: Moment.epoch() })
  }

  expect not is_respelled("Águia SA", "Águia SA") and is_respelled("Águia SA", "Águia S.A.")
  expect listed_elsewhere(db, "Águia SA", apart_from: "1")
    == "Águia SA is already listed, under Águia SA."
  expect check_group_name(db, "Águia SA", apart_from: "1") fails e and e.kind is :invalid
}

test "a group can have its own punctuation changed" {
  play(() => {
    firm = open_firm()
    (id, change) =
      (id_of_group(firm, "Grupo Águia"), Edit.of(BusinessName("Grupo Águia"), "Grupo Águia!"))
    expect firm.send(Server.directory.rename_group(id, change)) == "Grupo Águia!"
  })
}

fn rename(firm: TestClient, group_id: Str, name: BusinessName, new_name: BusinessName) {
  change = Edit.of(CompanyDetails { name, group_id }, CompanyDetails { name: new_name, group_id })
  _ = firm.send(Server.directory.update_company(company_id(firm, name), change))
}

type Place = Int where 0 <= it <= 10
type Gaps = List<(Place, Gap)> where it.size <= 4

test "no way of naming a group or a company takes a respaced or repunctuated copy of a listed name" (
  gaps: Gaps,
) {
  var letters: List<Text> = ["s", "U", "l", "a", "m", "É", "r", "i", "c", "a"]
  for (place, gap) in gaps { letters.insert(place, gap.text) }
  again = BusinessName.of(letters.join("")) else panic("it's short")
  play(() => {
    firm = signed_in("admin")
    firm.send(Server.directory.add_group("Outra", "Outra"))
    firm.send(Server.directory.add_group("Sul América", "Sul América"))
    listed = firm.send(Server.directory.list())
    other = copy listed[0]
    saved = CompanyDetails { name: "Outra", group_id: other.id }
    renamed = Edit.of(saved, CompanyDetails { ..saved, name: again })
    replies = [
      firm.post_call(Server.directory.add_group(again, "Nova")),
      firm.post_call(Server.directory.add_group("Nova", again)),
      firm.post_call(Server.directory.add_companies(other.id, again)),
      firm.post_call(Server.directory.rename_group(other.id, Edit.of(other.name, again))),
      firm.post_call(Server.directory.update_company(other.companies[0].id, renamed)),
    ]

    expect replies.all(reply => reply.contains("already"))
    expect firm.send(Server.directory.list()) == listed
  })
}

test "each of those marks leaves a name the same, where a letter, a digit or a plus doesn't" {
  gap = each(Gap.all)
  expect likeness("Rede D{gap.text}Or") == likeness("Rede DOr")
  expect likeness("Rede D{gap.text}Or {each("A", "2", "+")}") != likeness("Rede DOr")
}

test "a lawyer can't add to the directory, and a visitor can't read it" {
  play(() => {
    expect joined("ana").send(Server.directory.add_group("A", "B")) fails e and e.kind is :forbidden
    expect anonymous().send(Server.directory.list()) fails e and e.kind is :signed_out
  })
}

test "the firm merges one group into another" with test_tabs {
  play(() => {
    firm = signed_in("admin")
    firm.send(Server.directory.add_group("Águia", "Banco Águia"))
    firm.send(Server.directory.add_group("Voa", "Voa Milhas"))
    tab = firm.open_tab("/directory")
    tab.click("Edit Voa Milhas")
    tab.type("Company's name", "Águia Milhas")
    tab.type("Group", "Águia")
    tab.click("Save")
    tab.click("Change Voa")
    tab.click("Remove")

    tab.click("Change Águia")
    tab.click("Add companies")
    tab.type("Companies, one on each line", "Cartão Águia")
    tab.click("Add")
    tab.click("Change Águia")
    tab.click("Rename")
    tab.type("Group's name", "Grupo Águia")
    tab.click("Save")
    expect tab.texts(css(".group h2")) == ["Grupo Águia"]
    expect tab.texts(css(".group li")) == ["Águia Milhas", "Banco Águia", "Cartão Águia"]
  })
}

test "a company can't be left without a group, or take another's name" {
  play(() => {
    firm = signed_in("admin")
    firm.send(Server.directory.add_group("Águia", "Banco Águia\nCartão Águia"))
    group = copy firm.send(Server.directory.list())[0]
    expect firm.send(Server.directory.remove_group(group.id)) fails e
      and e.message == "That group still has companies. Move them to another first."

    (id, saved) =
      (group.companies[0].id, CompanyDetails { name: "Banco Águia", group_id: group.id })
    moved = Edit.of(saved, CompanyDetails { ..saved, group_id: "gone" })
    expect firm.send(Server.directory.update_company(id, moved)) fails e
      and e.message == "That group has been removed."
    renamed = Edit.of(saved, CompanyDetails { ..saved, name: "cartao aguia" })
    expect firm.send(Server.directory.update_company(id, renamed)) fails e
      and e.message == "Cartão Águia is already listed, under Águia."
  })
}
