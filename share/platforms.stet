// Each platform has its own releases, counts, limit and minimum.
pub table Platform | label: Str {
  android          | "Android"
  ios              | "iOS"
}
