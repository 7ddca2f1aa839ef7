// The pedigree command. It reads the lists, and hands them to `show` or `cross`.
import cli
import io
import ./commands/cross
import ./commands/options { Options }
import ./commands/outcome { Outcome, complain }
import ./commands/show
import ./lists { read_register, read_synonyms }
import ./mistakes { Mistake }
import ./register { Register }
import ./varieties { Varieties }

// These are the synonyms and the register that were read. With no register, no spelling is settled.
spec fn were_read(options: Options, known: Varieties, register: Register) -> Bool {
  (any read_register(_, _) returned lines { identical(register, lines) })
    and any read_synonyms(_) returned listed {
      known.agrees_with(listed)
        and if options.registers.is_empty() { register.is_empty() and identical(known, listed) }
    }
}

fn run(options: Options) -> Outcome {
  // Each command gets the lists that were read, and the parents keep their order.
  claim before show.run(list, lines, _) { were_read(options, list, lines) }
  claim before cross.run(list, lines, _, _, _) { were_read(options, list, lines) }
  claim before cross.run(_, _, seed, pollen, in_full) {
    options.command is :cross(first, second, how)
      and seed == first
      and pollen == second
      and in_full == how.in_full
  }

  var known = read_synonyms(options.synonyms)
  register = read_register(options.registers, edit known)
  match options.command {
    :show(what) => show.run(known, register, what)
    :cross(seed, pollen, how) => cross.run(known, register, seed, pollen, how.in_full)
  }
}

fn main() -> u8 {
  options = cli.read<Options>("pedigree") catch e { return cli.report(e) }
  outcome = run(options) catch e {
    match e {
      Mistake(bad) => complain("{bad.place}: {bad.problem.message()}")
      io.Error(reason) => complain("{reason}")
    }

    Outcome.failed
  }

  outcome.exit_code
}
