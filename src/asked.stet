// What her options ask for, for the claims.
import ./doily { Doily }
import ./options { Options }
import ./plain

pub spec fn is_believable(options: Options) -> Bool {
  (width, height) = (options.width.rounded.microns, options.height.rounded.microns)
  width < height
    and (if options.chain is some(size) { width <= 2 * size.rounded.microns <= 4 * width })
    and (if options.cluster_width is some(size) { width <= 2 * size.rounded.microns <= 4 * width })
    and (if options.sc_height is some(size) { height <= 5 * size.rounded.microns < 5 * height })
    and (if options.tr_height is some(size) { height < size.rounded.microns <= 2 * height })
    and options.diameter.microns <= 1500 * width
    and (if options.chain_size() is some(size) {
      options.diameter.microns <= 1500 * size.rounded.microns
    })
}

pub spec fn is_as_asked(piece: Doily, options: Options) -> Bool {
  piece.gauge.width == options.width.rounded.microns
    and piece.gauge.height == options.height.rounded.microns
    and piece.gauge.chain == options.chain_size()?.rounded.microns
    and piece.gauge.cluster_width == options.cluster_size()?.rounded.microns
    and piece.gauge.sc_height == options.sc_height?.rounded.microns
    and piece.gauge.tr_height == options.tr_height?.rounded.microns
    and piece.tolerance == options.tolerance
    and (2 * piece.radius() - options.diameter.microns).abs() <= options.height.rounded.microns
    and if options.without_clusters {
      every worked in piece.rounds { plain.has_no_clusters(worked) }
    }
}
