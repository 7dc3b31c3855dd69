// pin-lyrics ALBUM
//
// Times an album's lyrics. So far it only checks the album.
import cli
import io
import ./album { Album }

// Times an album's lyrics.
data Options { album: cli.File }

Options is cli.Cli { album as "ALBUM" }

fn read_album(file: cli.File) -> Album { album.parse(io.read(file.path())) }

fn main() -> u8 {
  options = cli.read<Options>("pin-lyrics") catch e { return cli.report(e) }
  record = read_album(options.album) catch e {
    return io.report(2, "pin-lyrics: can't read the album: {e}")
  }

  Console.print(record.songs.size.with_noun("song", "songs"))
  0
}
