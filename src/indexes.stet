// The ways of finding a row other than by its key.
import unicode
import server/store
import ./references
import ./rows { Agreement, Charge, Edition, License, Owner, Picture, Run }

// Owners' names have the same key if they're the same words, in any capitals.
pub fn name_key(name: Str) -> Text { unicode.name_key(unicode.words(name).join(" ")) }

pub data OwnerIndexes { name: store.Index<Text> }

pub OwnerIndexes is store.Indexes<Text, Owner> {
  fn add_keys(edit self, _id: Text, owner: Owner) { @name.add_unique(name_key(owner.details.name)) }
}

pub data PictureIndexes { owner: store.Index<Text> }

pub PictureIndexes is store.Indexes<Text, Picture> {
  fn add_keys(edit self, _id: Text, picture: Picture) { @owner.add(picture.owner_id) }
}

pub fn reference_key(license: License) -> (Text, Text) {
  (license.picture_id, references.comparison_key(license.details.reference))
}

pub data LicenseIndexes {
  picture: store.Index<Text>,
  reference: store.Index<(Text, Text)>,
  agreement: store.Index<Text>,
}

pub LicenseIndexes is store.Indexes<Text, License> {
  fn add_keys(edit self, _id: Text, license: License) {
    @picture.add(license.picture_id)
    @reference.add(reference_key(license))
    if license.membership is some(membership) { @agreement.add(membership.agreement_id) }
  }
}

pub data AgreementIndexes { owner: store.Index<Text> }

pub AgreementIndexes is store.Indexes<Text, Agreement> {
  fn add_keys(edit self, _id: Text, agreement: Agreement) { @owner.add(agreement.owner_id) }
}

pub data EditionIndexes { picture: store.Index<Text> }

pub EditionIndexes is store.Indexes<Text, Edition> {
  fn add_keys(edit self, _id: Text, edition: Edition) {
    for picture_id in edition.picture_ids { @picture.add(picture_id) }
  }
}

pub data RunIndexes { edition: store.Index<Text> }

pub RunIndexes is store.Indexes<Text, Run> {
  fn add_keys(edit self, _id: Text, run: Run) { @edition.add(run.edition_id) }
}

pub data ChargeIndexes { license: store.Index<Text> }

pub ChargeIndexes is store.Indexes<(Text, Text), Charge> {
  fn add_keys(edit self, _key: (Text, Text), charge: Charge) { @license.add(charge.license_id) }
}
