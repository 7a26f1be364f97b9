// What a lawyer asks to stand in at one hearing.
import server/store

// In whole reais, so that "1.200" can't be taken for one real and twenty centavos.
pub type Fee = Int where 1 <= it <= 50_000, "Enter a fee of 1 to 50,000 whole reais."

pub type Message = Text where it.char_count() <= 300, "Keep your message to 300 characters."

pub data Quote { fee: Fee, message: Message, sent_at: Moment }

pub data QuoteIndexes { lawyer: store.Index<Text> }

pub QuoteIndexes is store.Indexes<(Text, Text), Quote> {
  fn add_keys(edit self, key: (Text, Text), _quote: Quote) { @lawyer.add(key.1) }
}
