// A small collection that the rules' tests share.
import ./download { Download }
import ./layout { Layout }

//     piece  0    1    2    3    4
//     file   0000 0012 2222 2233 3    File 4 is empty.
pub const sample: Layout = Layout(4, [6, 1, 7, 3, 0])

pub fn download_of(ranking: [Size], verified: [Size]) -> Download {
  var download = Download()
  download.select(sample, ranking)
  for piece in verified { download.record_check(sample, piece, true) }

  download
}
