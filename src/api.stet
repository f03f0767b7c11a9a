// What several routes take or return.
import json { Json }
import sql { Row }

pub type Name = Text where 1 <= it.char_count() <= 100 and not it.is_blank()

pub data Added is Json, Row { id: Int }
