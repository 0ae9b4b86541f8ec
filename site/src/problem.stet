// Why a paste or a change was refused, in a sentence for the reporter.
pub data Problem { message: Text }
