// The firm, the directory and the lawyers that most scenes start from.
import calls { Edit }
import server/scenarios { TestClient }
import ./account { joined, signed_in }
import ./profiles { in_campinas }
import ./rows/profile { OabNumber }
import ./directory
import ./conflicts

// Signs the admin in, and lists two groups.
pub fn open_firm() -> TestClient {
  firm = signed_in("admin")
  firm.send(Server.directory.add_group("Grupo Águia", "Banco Águia\nCartão Águia"))
  firm.send(Server.directory.add_group("Grupo Voa", "Voa Aérea\nVoa Milhas"))
  firm
}

pub fn company_id(client: TestClient, name: Str) -> Text {
  companies = client.send(Server.directory.list()).flat_map(group => group.companies)
  copy (companies.first_where(it => it.name == name) else panic("no such company")).id
}

pub fn declare(lawyer: TestClient, company: Str) {
  lawyer.send(Server.conflicts.add(company_id(lawyer, company)))
}

// A lawyer who has given their details, and confirmed that they have no conflicts.
pub fn ready_lawyer(name: Str, oab_number: OabNumber) -> TestClient {
  lawyer = joined(name)
  _ = lawyer.send(Server.profiles.save(Edit.of(none, some(in_campinas(oab_number)))))
  lawyer.send(Server.conflicts.confirm())
  lawyer
}
