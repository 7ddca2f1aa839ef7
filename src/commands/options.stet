// The command line. The comments on these types are what --help prints.
import cli

// Reads plant pedigrees such as A/B//C, which is A crossed with B, and the result with C.
pub data Options {
  synonyms: List<cli.File>,   // a list of varieties, with lines such as: Cherokee Purple = CP
  registers: List<cli.File>,  // named lines, with entries such as: Sunrise = Brandywine/Stupice
  command: Command,
}

pub type Command =
  | show(Show)  // draw each label's family tree, and list its founders' shares
  | cross(seed: Text, pollen: Text, Cross)  // write the label for crossing two packets

pub data Show {
  labels: List<Text>,     // without these or --file, labels are read from standard input
  files: List<cli.File>,  // read labels from this file, one on each line
} where labels.is_empty() or files.is_empty(), "give labels or --file, but not both"

pub data Cross {
  in_full: Bool,  // write each named line's pedigree in place of its name
}

pub Options is cli.Cli {
  synonyms as "-s --synonyms FILE", registers as "-r --register FILE", command as "COMMAND"
}

pub Show is cli.Cli { labels as "LABEL", files as "-f --file FILE" }
pub Cross is cli.Cli { in_full as "--in-full" }
