// Finds a product's customs code in a country's tariff. This is what other projects import, and
// README.md has the formats of tariffs and products.

pub module

import ./src/classification
import ./src/classify as classifier
import ./src/condition
import ./src/families
import ./src/goods { Goods }
import ./src/input
import ./src/missing
import ./src/names
import ./src/product
import ./src/report
import ./src/tariff
import ./src/tariff_file

// Reads a tariff from JSON.
pub fn read_tariff(source: [u8]) -> Tariff fails Invalid { tariff_file.read_tariff(source) }

// Reads a product from JSON.
pub fn read_product(source: [u8]) -> Product fails Invalid { product.read_product(source) }

// Returns the code with its reasoning, or why there isn't one, for a person or for JSON.
pub fn answer(tree: Tariff, goods: Product) -> Report { report.answer(tree, goods) }

// Returns the same as data, whose ids are those of `tree`.
pub fn classify(tree: Tariff, goods: Product) -> Classification {
  classifier.classify(tree, Goods(goods))
}

pub type Invalid = input.Invalid

// Products.
pub type Amount = product.Amount
pub type Fact = product.Fact
pub type Materials = product.Materials
pub type Name = names.Name
pub type Number = product.Number
pub type Percent = product.Percent
pub type Product = product.Product

// Tariffs.
pub type Families = families.Families
pub type Heading = tariff.Heading
pub type HeadingId = tariff.HeadingId
pub type Note = tariff.Note
pub type NoteId = tariff.NoteId
pub type Scope = tariff.Scope
pub type Tariff = tariff.Tariff
pub type Terms = tariff.Terms
pub type TieBreaker = tariff.TieBreaker

// Conditions.
pub type ChoiceTest = condition.ChoiceTest
pub type Condition = condition.Condition
pub type Names = condition.Names
pub type NumberTest = condition.NumberTest
pub type Range = condition.Range
pub type ShareTest = condition.ShareTest

// What `classify` returns.
pub type Basis = classification.Basis
pub type Classification = classification.Classification
pub type Hop = missing.Hop
pub type Missing = missing.Missing
pub type Need = missing.Need
pub type Outcome = classification.Outcome
pub type Question = classification.Question
pub type Round = classification.Round
pub type Score = classification.Score
pub type Step = classification.Step

// What `answer` returns.
pub type Entry = report.Entry
pub type Query = report.Query
pub type Report = report.Report
pub type Status = report.Status
