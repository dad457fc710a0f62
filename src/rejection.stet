// Why a request was rejected. The client gets "ERR" and the case's name.
pub type Rejection =
  | unauthorized   // The connection didn't begin with AUTH and a valid token.
  | forbidden      // The command is for the other role.
  | busy           // The server can't do this just now.
  | syntax         // There's no command with that name and that many arguments.
  | invalid        // An argument is malformed.
  | exists         // An asset already has that name.
  | missing        // There's no such asset or workstation.
  | condemned      // The asset's file is being removed.
  | in_use         // A workstation or a handoff can reach the asset.
  | recovering     // A backup has been restored, and a workstation has yet to say what it uses.
  | not_condemned  // The asset isn't one of those whose files are being removed.
  | retired        // The caller, or the colleague that it names, has been retired.
  | stale          // The id isn't current, isn't the caller's, or is outside WRAP's folder.
  | not_held       // The caller has no confirmed reference to the asset.
  | unconfirmed    // The id is of a handoff, which has to be confirmed or declined.
  | quota          // The request would go over one of the quotas.
  | unsaved        // The change couldn't be saved, as when the disk is full.
  | uncertain      // The disk failed partway, so the change may or may not have been saved.
