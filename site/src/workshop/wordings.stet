// One of the chosen sign's two wordings.
import ../desk/editor { WordingEditor }
import ./bench
import ./plan { Version }
import ./remarks { wording_remark }

pub view WordingField(version: Version) {
  live planned = bench.plan.signs[bench.sign]

  <div class="wording">
    <WordingEditor
      text={@planned.text(version)}
      owner={bench.times_replaced}
      layout={bench.findings.layout}
      orders={bench.findings.orders}
      sign={bench.sign}
      draft={bench.findings.draft(bench.sign, version)}
      remark={wording_remark(bench.findings, bench.sign, version)}
      caption={caption_of(version)}
      id_suffix={id_suffix_of(version)}
      on.write={bench.change(:write(@planned.plot, version, value))}
    />
  </div>
}

table caption_of(version: Version) -> Str {
  :original => "Original wording"
  :passed   => "Passed wording"
}

table id_suffix_of(version: Version) -> HtmlName {
  :original => "-original"
  :passed   => "-passed"
}
