// What the page calls each walker, and how it colors them.

const party_names: List<Text> = ["Ada", "Bo", "Cy"]

const stranger_names: List<Text> = [
  "Mr. Okafor", "Mrs. Lind", "Dr. Sato", "Ms. Reyes", "Mr. Novak", "Mrs. Adair", "Prof. Iyer",
  "Ms. Weiss", "Mr. Tran", "Mrs. Bell", "Dr. Haddad", "Ms. Costa", "Mr. Finch",
]

// A walker as the page shows them. Their number counts from 1.
pub data Person { number: Int, name: Text, is_in_party: Bool }

pub fn person(who: Size, party_size: Size) -> Person {
  is_in_party = who < party_size
  name = if is_in_party { party_names[who] } else { stranger_names[who - party_size] }
  Person { number: who + 1, name, is_in_party }
}

// The class that sets --tint.
pub fn Person.tint(self) -> HtmlName {
  if @is_in_party { "tint-{@number - 1}" } else { "tint-crowd" }
}
