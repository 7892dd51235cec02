# Even Trade of Fishing Notes

A relay at which two skippers swap recent catch notes in equal measure. SPEC.md describes it.
