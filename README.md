# Ready for the Next Story
Replaces the progress rules of an older Python reading tutor, legacy/tutor.py. See SPEC.md.
