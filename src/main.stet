// fcall lets scripts call one another through files in a shared folder. This file has the command
// line.
import cli
import io
import settings
import sockets
import ./names { Service }
import ./offers { Offer }

// Lets scripts call one another through a shared folder.
data Options {
  folder: cli.File?,  // the shared folder, if it isn't $FCALL_FOLDER
  command: Command,
}

type Command =
  | serve(Serve)  // offer services
  | workers       // list the living workers and their services

data Serve {
  offer: Services,  // a service to offer, which may be repeated
}

type Services = List<Service> where it.size > 0, "is needed"

Options is cli.Cli { folder as "-d --folder DIR", command as "COMMAND" }
Serve is cli.Cli { offer as "-o --offer SERVICE" }

// The exit code when fcall can't use the folder or its own input or output.
const io_error_code: u8 = 8

fn serve(top: Path, options: Serve) -> u8 {
  sockets.receive_signals([:term, :int, :hup], signals => {
    offer = Offer.publish(top, options.offer)
    _ = signals.next()
    offer.withdraw()
  })

  0
}

fn list_workers(top: Path) -> u8 {
  for worker in offers.living_workers(top) {
    Console.print("{Text(worker.id)} {worker.services.join(" ")}")
  }

  0
}

fn main() -> u8 {
  options = cli.read<Options>("fcall") catch e { return cli.report(e) }
  inherited = settings.path("FCALL_FOLDER") catch e { return settings.report(e) }
  top = options.folder?.path()
    else inherited
    else return cli.report(
      cli.invalid("fcall", "name the shared folder by --folder or FCALL_FOLDER")
    )

  match options.command {
    :serve(serving) => serve(top, serving)
    :workers => list_workers(top)
  } catch e {
    io.report(io_error_code, "fcall: {e}")
  }
}
