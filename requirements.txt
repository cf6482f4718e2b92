# files: legacy/old_reader.py legacy/old_writer.py
