// Short ways to write field sheets in the rules' tests.
import ./flora { Species }
import ./surveys { Cover, Sheet }

pub fn sheet(covers: [(Species, Cover)]) -> Sheet {
  Sheet { cover: Map.of(covers, entry => entry) }
}

// A sheet on which each species covers 1% of the ground.
pub fn holding(species: [Species]) -> Sheet { sheet(species.map(one => (one, 10))) }

// The first line of a file of sheets.
pub const heading = "year,plot,species,cover_percent"
