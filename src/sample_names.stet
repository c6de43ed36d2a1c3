// The sample's institutes and people, who are all made up.
import ./state { Name, ShortName }

pub table SampleInstitute | short_name: ShortName | full_name: Name                    | keenness: Size {
  nordhavn                | "Nordhavn"            | "University of Nordhavn"           | 10
  abertawe                | "Abertawe"            | "Abertawe Institute of Technology" | 12
  rheinfeld               | "Rheinfeld"           | "Rheinfeld Centre for Ion Physics" | 8
  cascadia                | "Cascadia"            | "Cascadia Particle Laboratory"     | 10
  minato                  | "Minato"              | "Minato Science University"        | 7
  valdoro                 | "Valdoro"             | "Università di Valdoro"            | 13
  serrana                 | "Serrana"             | "Universidade Federal Serrana"     | 9
}

pub const people: List<(Name, SampleInstitute)> = [
  ("Ingrid Solberg", :nordhavn),
  ("Mads Kjær", :nordhavn),
  ("Priya Raman", :nordhavn),
  ("Tomasz Wójcik", :nordhavn),
  ("Freja Lund", :nordhavn),
  ("Henrik Dahl", :nordhavn),
  ("Carys Morgan", :abertawe),
  ("Owen Pritchard", :abertawe),
  ("Amara Okafor", :abertawe),
  ("Rhys Bevan", :abertawe),
  ("Leila Haddad", :abertawe),
  ("Jonas Weidner", :rheinfeld),
  ("Katrin Vogel", :rheinfeld),
  ("Emre Yıldız", :rheinfeld),
  ("Sabine Roth", :rheinfeld),
  ("Wei Zhang", :rheinfeld),
  ("Lukas Brandt", :rheinfeld),
  ("Maya Tremblay", :cascadia),
  ("Daniel Cho", :cascadia),
  ("Noor Siddiqui", :cascadia),
  ("Evan MacLeod", :cascadia),
  ("Haruka Mori", :minato),
  ("Kenji Arai", :minato),
  ("Sora Nakata", :minato),
  ("Yuna Seo", :minato),
  ("Giulia Ferri", :valdoro),
  ("Matteo Conti", :valdoro),
  ("Elena Popescu", :valdoro),
  ("Beatriz Nunes", :serrana),
  ("Rafael Lima", :serrana),
  ("Inês Cardoso", :serrana),
]
