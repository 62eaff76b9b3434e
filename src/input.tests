import ./product { read_product }
import ./report
import ./samples { northland, products }
import ./tariff_file { read_tariff }

// Changes one byte of the tariff or of the products. Each is either refused or works.
test "damaged input doesn't crash the library" (position: u16, new_byte: u8, is_tariff: Bool) {
  var tariff_source = copy northland, catalogue = copy products
  edit damaged = if is_tariff { tariff_source } else { catalogue }
  damaged[Int(position) % damaged.size] = new_byte

  tree = read_tariff(tariff_source) catch Invalid(_) { return }
  for line in catalogue.split('\n') {
    goods = read_product(line) catch Invalid(_) { continue }
    expect not report.answer(tree, goods).text().is_empty()
  }
}
