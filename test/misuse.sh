#!/bin/sh
# Checks that a program doesn't build if it mixes up two colour types, or defines an invalid space.
# Each misuse has to be refused for the expected reason, and comes with a proper use that has to be
# accepted, so that a slip in this script can't pass for a refusal.
set -eu

mkdir -p tmp
folder=$(mktemp -d tmp/misuse_XXXXXX)
trap 'rm -rf "$folder"' EXIT
program=$folder/main.stet

# Checks a program that has these declarations, and sees the package as a user does.
builds() {
  cat > "$program" <<END
import colourspace {
  Colour, D50, D65, DisplayP3, Gradient, Hsl, Hsv, Illuminant, Lab, Lch, LinearRgb, Oklab, Oklch,
  Primaries, Profile, Rgb, RgbSpace, Space, Srgb, Transfer, White, Xyz,
}
$1
fn main() {}
END
  stet check "$program" > "$folder/report" 2>&1
}

stop() {
  printf '%s\n' "$1" "$2"
  cat "$folder/report"
  exit 1
}

accepted() { builds "$1" || stop "This should build:" "$1"; }

refused() {
  if builds "$2"; then stop "This shouldn't build:" "$2"; fi
  grep -q "error: $1" "$folder/report" || stop "This should be refused with '$1':" "$2"
}

# Takes the error, declarations that have a %s, and a right and a wrong thing to put there.
only() {
  accepted "$(printf "$2" "$3")"
  refused "$1" "$(printf "$2" "$4")"
}

# No type can stand in for another, whether they differ in kind, in RGB space or in white.
types='Rgb<Srgb> Rgb<DisplayP3> LinearRgb<Srgb> LinearRgb<DisplayP3> Hsl<Srgb> Hsl<DisplayP3>
  Hsv<Srgb> Hsv<DisplayP3> Xyz<D65> Xyz<D50> Lab<D65> Lab<D50> Lch<D65> Lch<D50> Oklab Oklch'
for given in $types; do
  for wanted in $types; do
    pass="fn pass(colour: $given) -> $wanted { colour }"
    if [ "$given" = "$wanted" ]; then accepted "$pass"; else refused type-mismatch "$pass"; fi
  done
done

# Only linear light can be added and scaled, and only with light of the same space.
add='fn add(a: LinearRgb<Srgb>, b: %s) { _ = a.plus(b) }'
only type-mismatch "$add" 'LinearRgb<Srgb>' 'Rgb<Srgb>'
only type-mismatch "$add" 'LinearRgb<Srgb>' 'LinearRgb<DisplayP3>'
only unknown-member 'fn add(a: %s) { _ = a.plus(a) }' 'LinearRgb<Srgb>' 'Rgb<Srgb>'
only unknown-member 'fn dim(a: %s) { _ = a.scaled(0.5) }' 'LinearRgb<Srgb>' 'Rgb<Srgb>'

# Pixels are encoded, and hex is sRGB.
only unknown-member 'fn write(a: %s) { _ = a.to_8_bit() }' 'Rgb<Srgb>' 'LinearRgb<Srgb>'
only unknown-member 'fn write(a: %s) { _ = a.to_16_bit() }' 'Rgb<Srgb>' 'LinearRgb<Srgb>'
only type-mismatch 'fn write(a: %s) { _ = Srgb.to_hex(a) }' 'Rgb<Srgb>' 'Rgb<DisplayP3>'
only type-mismatch 'fn write(a: %s) { _ = Srgb.to_hex(a) }' 'Rgb<Srgb>' 'LinearRgb<Srgb>'

# A gradient's colours are of one type, and so are two that are compared.
only types-differ 'fn mix(a: Rgb<Srgb>, b: %s) { _ = Gradient.new([a, b], Oklab.space) }' \
  'Rgb<Srgb>' 'Rgb<DisplayP3>'
only not-comparable 'fn same(a: Rgb<Srgb>, b: %s) -> Bool { a == b }' 'Rgb<Srgb>' 'LinearRgb<Srgb>'

# An invalid definition stops the build, even if nothing uses it.
invalid='const-not-computable: .*'
lamp='data Lamp {}\nLamp is Illuminant { white = White.new(%s) }'
only "${invalid}the white point is too far" "$lamp" '0.45, 0.41' '0.9, 0.3'

screen='data Screen {}\nScreen is RgbSpace {\n  profile = Profile.new(%s)\n}'
with_blue() { echo "Primaries((0.6, 0.3), (0.3, 0.6), $1), D65.white, Transfer.new(2.2)"; }
with_curve() { echo "Srgb.profile.primaries, D65.white, Transfer.new($1)"; }
only "${invalid}in line" "$screen" "$(with_blue '(0.15, 0.06)')" "$(with_blue '(0.45, 0.45)')"
only "${invalid}isn't inside" "$screen" "$(with_blue '(0.15, 0.06)')" "$(with_blue '(0.4, 0.1)')"
only "${invalid}the gamma" "$screen" "$(with_curve 2.2)" "$(with_curve 0.45)"
only "${invalid}the offset" "$screen" "$(with_curve '2.4, 0.1, 0.1')" "$(with_curve '2.4, 2, 0.1')"
only "${invalid}the threshold" "$screen" "$(with_curve '2.4, 0.1, 0.1')" "$(with_curve '2.4, 0.1')"

# A definition can't be altered once it has been checked.
alter() {
  accepted "fn alter(a: $1) { _ = a.$2 }"
  refused private-field "fn alter(edit a: $1, b: $1) { a.$2 = b.$2 }"
}

alter White chromaticity
alter Transfer gamma
alter Transfer offset
alter Transfer threshold
alter Profile primaries
alter Profile white
alter Profile transfer
alter 'Gradient<Oklab>' stops
