// A walker's number and name, in the color that they have on the street.
import ./cast { Person }

pub view Badge(person: Person) {
  <span class="person {person.tint()}"><b>"{person.number}"</b> " {person.name}"</span>
}
