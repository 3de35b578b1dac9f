// The kinds of rough ground that a rabbit can live in, or be thrown into.
pub type Ground = briars | bog | nettles | scree | gorse | thistles
