# files: legacy/tutor.py
