// Where in Brazil a hearing or a lawyer is.

pub type Town = Text
  where not it.is_blank() and it.char_count() <= 60, "Enter a town of up to 60 characters."

// A state, or the Federal District: a "unidade federativa". `zone` is its capital's time zone.
pub table Uf | title: Str            | zone: Str {
  ac         | "Acre"                | "America/Rio_Branco"
  al         | "Alagoas"             | "America/Maceio"
  ap         | "Amapá"               | "America/Belem"
  am         | "Amazonas"            | "America/Manaus"
  ba         | "Bahia"               | "America/Bahia"
  ce         | "Ceará"               | "America/Fortaleza"
  df         | "Distrito Federal"    | "America/Sao_Paulo"
  es         | "Espírito Santo"      | "America/Sao_Paulo"
  go         | "Goiás"               | "America/Sao_Paulo"
  ma         | "Maranhão"            | "America/Fortaleza"
  mt         | "Mato Grosso"         | "America/Cuiaba"
  ms         | "Mato Grosso do Sul"  | "America/Campo_Grande"
  mg         | "Minas Gerais"        | "America/Sao_Paulo"
  pa         | "Pará"                | "America/Belem"
  pb         | "Paraíba"             | "America/Fortaleza"
  pr         | "Paraná"              | "America/Sao_Paulo"
  pe         | "Pernambuco"          | "America/Recife"
  pi         | "Piauí"               | "America/Fortaleza"
  rj         | "Rio de Janeiro"      | "America/Sao_Paulo"
  rn         | "Rio Grande do Norte" | "America/Fortaleza"
  rs         | "Rio Grande do Sul"   | "America/Sao_Paulo"
  ro         | "Rondônia"            | "America/Porto_Velho"
  rr         | "Roraima"             | "America/Boa_Vista"
  sc         | "Santa Catarina"      | "America/Sao_Paulo"
  sp         | "São Paulo"           | "America/Sao_Paulo"
  se         | "Sergipe"             | "America/Maceio"
  to         | "Tocantins"           | "America/Araguaina"
}

pub fn Uf.code(self) -> Text { @name.upper_ascii() }
