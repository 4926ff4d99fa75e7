// Where the page gets its surveys. It's a port so that a test can open the page on other ones.
import ./invented/fieldwork
import ./rules/surveys { Surveys }

pub port Archive {
  surveys() -> Surveys
}

pub data InventedArchive {}

pub InventedArchive is Archive {
  fn surveys(self) -> Surveys { fieldwork.invent() }
}
