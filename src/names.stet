// The names of the town and of the people who come to it.
import ./luck

// The given names in each list outnumber the years in which a woman can have children, so that
// brothers and sisters never have to share one.
pub const given_names_per_list = 26

data People { homeland: Text, surnames: List<Text>, women: List<Text>, men: List<Text> }

fn people(homeland: Str, surnames: Str, women: Str, men: Str) -> People {
  People { homeland, surnames: split(surnames), women: split(women), men: split(men) }
}

fn split(names: Str) -> List<Text> { names.words().map(name => "{name}") }

const peoples: List<People> = [
  people(
    "Cornwall",
    surnames: """
      Trevena Penrose Nance Chenoweth Rodda Polglase Tregear Jewell Hocking Uren Bolitho Curnow
      Angove Pascoe Rowe Tonkin Vivian Opie Kitto Treloar
      """,
    women: """
      Jenifer Loveday Tamsin Grace Honor Mary Eliza Edith Morwenna Annie Kerra Lydia Emma Bessie
      Charity Phoebe Ada Florence Selina Harriet Lilian Olive Ruth Mabel Winifred Dorcas
      """,
    men: """
      John William Digory Jacob Richard Hannibal Josiah Samuel Henry Edwin Denzil Perran Matthew
      Alfred Silas Walter Arthur Hedley Francis Joel Edgar Stephen Percy Humphry Albert Caleb
      """,
  ),
  people(
    "Ireland",
    surnames: """
      Sullivan Harrington Shea Lowney Dwyer Crowley Murphy Hanley Lynch Driscoll Kelly Daly Quinn
      Brennan Walsh Duggan Mulcahy Toomey Cronin Fogarty
      """,
    women: """
      Bridget Nora Kate Maggie Ellen Julia Hannah Delia Agnes Teresa Maeve Sheila Una Rose Molly
      Eileen Cecilia Sarah Maura Alice Nuala Peggy Josephine Kathleen Abigail Deirdre
      """,
    men: """
      Patrick Michael Con Dennis Timothy Daniel Jeremiah Owen Hugh Martin Eugene Dermot Liam
      Brendan Peter James Malachy Felix Bernard Emmet Frank Colm Thomas Barry Fergus Desmond
      """,
  ),
  people(
    "Finland",
    surnames: """
      Maki Niemi Lahti Koski Salo Heikkinen Kangas Harju Rautio Lehto Aho Saari Wirtanen Ojala
      Karvonen Tervo Jarvi Peltola Hautala Ranta
      """,
    women: """
      Aino Hilja Lempi Saima Tyyne Impi Aili Helmi Sanna Lyyli Elina Martta Siiri Hilma Kaisa Irja
      Vieno Senja Alma Selma Tekla Liisa Kerttu Rauha Inkeri Elvi
      """,
    men: """
      Matti Toivo Eino Juho Antti Heikki Urho Onni Arvo Lauri Vilho Kalle Oskari Reino Sulo Tauno
      Jalmari Erkki Paavo Aarne Niilo Otto Eero Ilmari Veikko Armas
      """,
  ),
  people(
    "Piedmont",
    surnames: """
      Bianchi Ferrero Gallo Bertoglio Rossi Tinetti Massoglia Cavallo Bruno Riva Costa Perino
      Negri Vercelli Barra Grosso Marchetti Fontana Bosio Actis
      """,
    women: """
      Lucia Giulia Caterina Rosa Angela Domenica Pia Carla Assunta Elvira Gemma Livia Nina Ida
      Marta Silvia Chiara Paola Bianca Adele Irma Luisa Ottavia Vittoria Rina Ersilia
      """,
    men: """
      Pietro Carlo Battista Luigi Aldo Enrico Giacomo Marco Paolo Attilio Dante Ettore Guido Renzo
      Silvio Vittorio Angelo Stefano Cesare Mario Nino Primo Sergio Ugo Lorenzo Remo
      """,
  ),
  people(
    "Sonora",
    surnames: """
      Ochoa Salazar Robles Aguirre Montoya Valenzuela Carrillo Quiroga Ybarra Pacheco Romero Soto
      Lucero Duarte Navarro Leyva Bustamante Ortega Tapia Amado
      """,
    women: """
      Carmen Luz Dolores Amalia Josefa Petra Consuelo Elena Soledad Pilar Rosario Isabel Juana
      Catalina Esperanza Manuela Paz Ramona Beatriz Clara Aurora Ofelia Socorro Alicia Eva Celia
      """,
    men: """
      Juan Miguel Rafael Ignacio Manuel Pedro Esteban Mateo Carlos Arturo Ernesto Felipe Santiago
      Diego Emilio Gilberto Luis Pablo Salvador Vicente Alonso Benito Rodolfo Javier Marcos Teodoro
      """,
  ),
  people(
    "Croatia",
    surnames: """
      Kovac Novak Babic Horvat Maric Vukovich Radosevich Pavlic Tomac Zagar Bozic Juric Grgurich
      Matich Perko Lucich Sertich Barac Stimac Vidmar
      """,
    women: """
      Ana Mara Kata Jelena Ljuba Milka Zora Danica Ivka Vesna Nada Dragica Ruza Slava Branka Neda
      Tereza Vera Zlata Anka Mira Jasna Stana Lucija Dora Olga
      """,
    men: """
      Ivan Josip Marko Anton Nikola Stipe Luka Mato Petar Jure Franjo Ilija Milan Drago Pavle Tomo
      Vinko Bozo Grga Andrija Mirko Slavko Branko Filip Rudolf Vlado
      """,
  ),
]

pub const family_count = 120

// Neighboring numbers belong to different peoples, so that a run of newcomers is a mixed one.
pub type Family = Int where 0 <= it < family_count

pub fn surname(family: Family) -> Str {
  peoples[family % peoples.size].surnames[family / peoples.size]
}

pub fn homeland(family: Family) -> Str { peoples[family % peoples.size].homeland }

// Names are taken in turn from the list of the family's people, and begin again at its end.
pub fn given_name(family: Family, is_woman: Bool, turn: Size) -> Str {
  folk = peoples[family % peoples.size]
  at = turn % given_names_per_list
  if is_woman { folk.women[at] } else { folk.men[at] }
}

const town_firsts: List<Text> =
  split("Verdigris Malachite Azure Kestrel Juniper Providence Bonanza Tamarack Halcyon Mercy")

const town_seconds: List<Text> = split("Gulch Ridge Flat Hill Creek Gap Fork")

pub fn town(seed: u64) -> Text {
  first = town_firsts[luck.pick(luck.blend(seed, 1), town_firsts.size)]
  second = town_seconds[luck.pick(luck.blend(seed, 2), town_seconds.size)]
  "{first} {second}"
}

test "every list is full, and no name is in it twice" {
  expect Set.of(peoples.flat_map(folk => folk.surnames)).size == family_count
  for folk in peoples {
    expect folk.surnames.size * peoples.size == family_count
    for list in [folk.women, folk.men] {
      expect list.size == given_names_per_list and Set.of(list).size == list.size
    }
  }
}
