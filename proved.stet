// The laws of the public calls are in this module's one part. Stet only proves them in a release if
// the module has this name, and is at the package's top. The package's users can't import it.
import ./format { catalogue_body, decoding }
import ./proofs/format_laws
import ./titlepack { Catalogue, Table }

part proofs/public_laws
